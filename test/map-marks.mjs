#!/usr/bin/env node
// Whether the morning's map shows all that its report counts.
import assert from "node:assert/strict";
import test from "node:test";
import {
  click, goToTheMorning, monday, openInTheDark, starsEarned, texts, wait, walk, withTab,
} from "./support/playing.mjs";

const withReader = (play) => withTab((tab) => tab.inject("reader.js").then(() => play(tab)));

async function mapOf(tab, field, moves) {
  await openInTheDark(tab, field);
  await walk(tab, moves);
  await goToTheMorning(tab);

  // The finished map is painted again only after something else has been.
  await click(tab, "Show a clean route");
  await wait(tab, 0.1);
  await click(tab, "Show a clean route");
  return tab.run(() => readNextFrame());
}

const wordsLike = (pattern, map) => map.words.map((it) => it.text).filter((it) => pattern.test(it));
const tags = (map) => wordsLike(/needless|spot on|cm/, map).sort();

test("a needless high step shows beside a good one that overlaps it", withReader(async (tab) => {
  const map = await mapOf(tab, monday, "16E ^ 1E 1W 1E 1W ^ 25E");
  assert.equal(await starsEarned(tab), "2 of 3 stars");
  assert.deepEqual(tags(map), ["needless, 113 cm early", "spot on"]);
  for (const color of ["#b98af5", "#ffe066"]) {
    assert.ok(await tab.run((it) => countPixels(it, { x: 660, y: 732 }, 60), color) > 500, color);
  }
}));

test("a needless high step that's neither early nor late says only that", withReader(async (tab) => {
  for (const moves of ["18E ^", "^ 4E"]) {
    assert.deepEqual(tags(await mapOf(tab, monday, moves)), ["needless"]);
  }
}));

test("three near misses at one spot have one ring, which says 3", withReader(async (tab) => {
  const map = await mapOf(tab, monday, "17E 3W 3E 3W 3E 3W");
  assert.deepEqual(await texts(tab, ".tally .near-miss"), ["3 near misses"]);
  assert.deepEqual([map.rings.length, wordsLike(/^\d+$/, map)], [1, ["3"]]);
}));
