#!/usr/bin/env node
// Whether the morning's map shows all that its report counts.
import assert from "node:assert/strict";
import test from "node:test";
import {
  anyField, click, dice, goToTheMorning, monday, openInTheDark, starsEarned, texts, wait, walk,
  withTab,
} from "./support/playing.mjs";

const withReader = (play) => withTab((tab) => tab.inject("reader.js").then(() => play(tab)));

async function mapOf(tab, field, moves, marks = []) {
  await openInTheDark(tab, field);
  await walk(tab, moves);
  await goToTheMorning(tab, marks);

  // The finished map is painted again only after something else has been.
  await click(tab, "Show a clean route");
  await wait(tab, 0.1);
  await click(tab, "Show a clean route");
  return tab.run(() => readNextFrame());
}

const wordsLike = (pattern, map) => map.words.map((it) => it.text).filter((it) => pattern.test(it));
const tags = (map) => wordsLike(/needless|spot on|cm/, map).sort();

test("a needless high step shows beside a good one that overlaps it", withReader(async (tab) => {
  const map = await mapOf(tab, monday, "16E ^ 1E 1W 1E 1W ^ 25E");
  assert.equal(await starsEarned(tab), "2 of 3 stars");
  assert.deepEqual(tags(map), ["needless, 113 cm early", "spot on"]);
  for (const color of ["#b98af5", "#ffe066"]) {
    assert.ok(await tab.run((it) => countPixels(it, { x: 660, y: 732 }, 60), color) > 500, color);
  }
}));

test("a needless high step that's neither early nor late says only that", withReader(async (tab) => {
  for (const moves of ["18E ^", "^ 4E"]) {
    assert.deepEqual(tags(await mapOf(tab, monday, moves)), ["needless"]);
  }
}));

test("three near misses at one spot have one ring, which says 3", withReader(async (tab) => {
  const map = await mapOf(tab, monday, "17E 3W 3E 3W 3E 3W");
  assert.deepEqual(await texts(tab, ".tally .near-miss"), ["3 near misses"]);
  assert.deepEqual([map.rings.length, wordsLike(/^\d+$/, map)], [1, ["3"]]);
}));

const placesOf = (pattern, map) => map.words
  .filter((it) => pattern.test(it.text))
  .map((it) => [it.text, ...it.middle]);

test("on a crowded map, each tag, number and answer has its place", withReader(async (tab) => {
  const moves = "13E 2W 2E 2W 2E 2W 2E 2E ^ 5E ^ 10E";
  const map = await mapOf(tab, "/?night=saturday&pitch=77", moves, [260, 330, 100]);
  assert.deepEqual(await texts(tab, ".tally :is(.trip, .near-miss)"), ["3 trips", "7 near misses"]);
  assert.deepEqual(placesOf(/You|needless|spot on|cm|^\d+$/, map), [
    ["You, zzz", 1100, 741],
    ["spot on", 630, 726],
    ["needless, 134 cm late", 860, 941],
    ["2", 537, 841],
    ["6", 520, 775],
  ]);

  await click(tab, "Show what I remembered");
  assert.deepEqual(placesOf(/cm/, await tab.run(() => readNextFrame())), [
    ["82 cm closer", 260, 496],
    ["80 cm closer", 902, 671],
    ["40 cm closer", 260, 1103],
  ]);
}));

// A good part of the symbol shows, and it isn't on top of another of its kind.
function isPlain(symbol, n, symbols) {
  const isApart = (other) => Math.hypot(symbol.x - other.x, symbol.y - other.y) >= 55;
  return symbol.pixels > 400 && symbols.slice(0, n).every(isApart);
}

// Counts as a player would. A symbol is one unless it has a number, and a burst's number is white.
function countsOn(map) {
  const words = map.words.filter((it) => it.isClear);
  const count = (symbols, isItsInk) => words
    .filter((it) => /^\d+$/.test(it.text) && isItsInk(it.ink))
    .reduce((total, it) => total + Number(it.text) - 1, symbols.filter(isPlain).length);
  return {
    trips: count(map.bursts, (ink) => ink === "#ffffff"),
    nearMisses: count(map.rings, (ink) => ink !== "#ffffff"),
    needless: words.filter((it) => it.text.startsWith("needless")).length,
  };
}

// Goes as far as the first ropes, and then paces about among them.
function anyWalk(below) {
  const moves = [`${8 + below(10)}E`];
  for (let n = 0; n < 24; n++) {
    const [out, back] = ["EW", "EW", "WE", "NS", "SN"][below(5)], strides = 1 + below(4);
    if (below(4) === 0) moves.push("^");
    moves.push(`${strides}${out}`, `${strides - below(2)}${back}`);
  }
  return moves.join(" ");
}

test("after any walk, the map's symbols add up to the report's counts", withReader(async (tab) => {
  const below = dice(3);
  const walks = [
    // This has three near misses and three trips, all at one spot.
    [monday, "17E 3W 3E 3W 3E 3W 4E 1W 1E ^"],
    ...Array.from({ length: 10 }, () => [anyField(below), anyWalk(below)]),
  ];

  for (const [field, moves] of walks) {
    const map = await mapOf(tab, field, moves);
    const [trips, nearMisses, , needless] = (await texts(tab, ".tally li")).map((it) => parseInt(it));
    assert.deepEqual(countsOn(map), { trips, nearMisses, needless }, `${field} ${moves}`);
  }
}));
