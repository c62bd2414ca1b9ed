#!/usr/bin/env node
// What's held when the player leaves the page, and comes back to the copy that the browser kept.
import assert from "node:assert/strict";
import test from "node:test";
import {
  goToTheMorning, keyEvent, monday, openInTheDark, press, texts, wait, withTab,
} from "./support/playing.mjs";

async function go(tab, pages, path) {
  const { currentIndex, entries } = await tab.send("Page.getNavigationHistory");
  await tab.send("Page.navigateToHistoryEntry", { entryId: entries[currentIndex + pages].id });
  await tab.until((it) => location.pathname === it && !document.hidden, path);
}

const goBack = (tab) => go(tab, -1, "/elsewhere.html");
const goForward = (tab) => go(tab, 1, "/");

// This is due east of the start, on a window of the size that the scripts use.
const east = { x: 800, y: 400 };

const holds = {
  Right: {
    down: (tab) => keyEvent(tab, "keyDown", "ArrowRight"),
    up: (tab) => keyEvent(tab, "keyUp", "ArrowRight"),
  },
  "the mouse": {
    down: (tab) => mouse(tab, "mousePressed"),
    up: (tab) => mouse(tab, "mouseReleased"),
  },
};

function mouse(tab, type) {
  return tab.send("Input.dispatchMouseEvent", { type, ...east, button: "left", clickCount: 1 });
}

async function comeToTheDark(tab) {
  await tab.visit("/elsewhere.html");
  await openInTheDark(tab, monday);
}

async function story(tab) {
  await goToTheMorning(tab);
  return (await texts(tab, "#story"))[0];
}

for (const [name, hold] of Object.entries(holds)) {
  test(`after Back and Forward with ${name} held, only a new press walks`, withTab(async (tab) => {
    await comeToTheDark(tab);
    await hold.down(tab);

    // That's time for two strides.
    await wait(tab, 0.5);
    await goBack(tab);
    await hold.up(tab);
    await goForward(tab);
    await wait(tab, 15);
    await press(tab, "ArrowRight");
    await wait(tab, 2);
    assert.equal(await story(tab), "You walked 0.9 m and woke nobody.");
  }));
}
