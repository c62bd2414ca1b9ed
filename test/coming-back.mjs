#!/usr/bin/env node
// What's held when the player leaves the page, and comes back to the copy that the browser kept.
import assert from "node:assert/strict";
import test from "node:test";
import {
  goToTheMorning, goToTheQuestions, keyEvent, monday, openInTheDark, openInTheLight, press, texts,
  wait, waitForCaption, withTab,
} from "./support/playing.mjs";

async function go(tab, pages, path) {
  const { currentIndex, entries } = await tab.send("Page.getNavigationHistory");
  await tab.send("Page.navigateToHistoryEntry", { entryId: entries[currentIndex + pages].id });
  await tab.until((it) => location.pathname === it && !document.hidden, path);
}

const goBack = (tab) => go(tab, -1, "/elsewhere.html");
const goForward = (tab) => go(tab, 1, "/");

// This is due east of the start, on a window of the size that the scripts use.
const east = { x: 800, y: 400 };

// `linger` is what the page hears of a press that's still down, or that began on another page.
const holds = {
  Right: {
    down: (tab) => keyEvent(tab, "keyDown", "ArrowRight"),
    linger: (tab) => keyEvent(tab, "keyDown", "ArrowRight", true),
    up: (tab) => keyEvent(tab, "keyUp", "ArrowRight"),
  },
  "the mouse": {
    down: (tab) => mouse(tab, "mousePressed"),
    linger: (tab) => mouse(tab, "mouseMoved", { x: 600, y: 400 }),
    up: (tab) => mouse(tab, "mouseReleased"),
  },
};

function mouse(tab, type, point = east) {
  return tab.send("Input.dispatchMouseEvent", { type, ...point, button: "left", clickCount: 1 });
}

async function story(tab) {
  await goToTheMorning(tab);
  return (await texts(tab, "#story"))[0];
}

for (const [name, hold] of Object.entries(holds)) {
  test(`after Back and Forward with ${name} held, only a new press walks`, withTab(async (tab) => {
    await tab.visit("/elsewhere.html");
    await openInTheDark(tab, monday);
    await hold.down(tab);

    // That's time for two strides.
    await wait(tab, 0.5);
    await goBack(tab);
    await hold.up(tab);
    await goForward(tab);
    await wait(tab, 15);
    await press(tab, "ArrowRight");
    await wait(tab, 2);
    assert.equal(await story(tab), "You walked 0.9 m and woke nobody.");
  }));
}

const outings = {
  "Back and Forward": (tab) => goBack(tab).then(() => goForward(tab)),
  "another page and Back": (tab) => tab.visit("/elsewhere.html").then(() => go(tab, -1, "/")),
  "another tab": async (tab) => {
    const { targetId } = await tab.send("Target.createTarget", { url: "about:blank" });
    await tab.until(() => document.hidden);
    await tab.send("Target.closeTarget", { targetId });
    await tab.send("Page.bringToFront");
    await tab.until(() => !document.hidden);
  },
};

for (const [outing, goAndComeBack] of Object.entries(outings)) {
  test(`after ${outing} at any moment, no old press walks or moves a mark`, withTab(async (tab) => {
    // The press is in the light, or else it's followed by no frame, a lean, or two strides.
    const moments = [[openInTheLight, 0.1, "0.0"], [openInTheDark, 0, "0.0"],
      [openInTheDark, 0.1, "0.0"], [openInTheDark, 0.5, "0.6"]];
    for (const [name, hold] of Object.entries(holds)) {
      for (const [begin, seconds, meters] of moments) {
        await tab.visit("/elsewhere.html");
        await begin(tab, monday);
        await press(tab, "KeyF");
        await hold.down(tab);
        await wait(tab, seconds);
        await goAndComeBack(tab);
        await hold.linger(tab);
        await waitForCaption(tab, "Walk home");
        await wait(tab, 2);
        await hold.up(tab);

        await goToTheQuestions(tab);
        await hold.down(tab);
        const mark = await texts(tab, "#mark");
        assert.match(mark[0], /Your mark is/);
        await goAndComeBack(tab);
        await hold.linger(tab);
        await hold.up(tab);
        const which = `${name}, ${seconds} s after ${begin.name}`;
        assert.deepEqual(await texts(tab, "#mark"), mark, which);
        assert.equal(await story(tab), `You walked ${meters} m and woke nobody.`, which);
      }
    }
  }));
}
