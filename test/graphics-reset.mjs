#!/usr/bin/env node
// What the canvas shows after the browser has reset its graphics.
import assert from "node:assert/strict";
import test from "node:test";
import {
  captionHas, click, goToTheMorning, goToTheQuestions, monday, openInTheDark, openInTheLight, press,
  starsEarned, wait, walk, withTab,
} from "./support/playing.mjs";

const picture = (tab) => tab.run(() => probe.picture());

// Chromium's GPU process really crashes. The page has frames for `seconds` while it's gone.
async function reset(tab, seconds) {
  await tab.run((frames) => {
    field.addEventListener("contextlost", async () => {
      while (frames-- > 0) await probe.frame(100);
      window.hasBeenLost = true;
    });
  }, seconds * 10);
  await tab.crashGpu();
  await tab.until(() => window.hasBeenLost && probe.countLost() === 0);
}

async function isRopeShownBeforeDark(tab, x, y) {
  let isShown = false;
  for (let frames = 0; frames < 100 && !await captionHas(tab, "Walk home"); frames++) {
    await wait(tab, 0.1);
    isShown ||= await tab.run((...point) => probe.pixels(...point, 1, 1)[2] > 170, x, y);
  }
  return isShown;
}

for (const hasSeenEnough of [false, true]) {
  const title = `the beam still shows Tomasz's rope${hasSeenEnough ? ", though F was pressed" : ""}`;
  test(title, withTab(async (tab) => {
    await openInTheLight(tab, monday);
    await wait(tab, 0.5);
    if (hasSeenEnough) await press(tab, "KeyF");
    await reset(tab, hasSeenEnough ? 2 : 0.5);
    assert.ok(await isRopeShownBeforeDark(tab, 653, 732));
    assert.deepEqual(await tab.run(() => [...probe.pixels(653, 732, 1, 1)]), [6, 8, 18, 255]);
    await walk(tab, "16E ^ 25E");
    await goToTheMorning(tab);
    assert.equal(await starsEarned(tab), "3 of 3 stars");
  }));
}

const scenes = {
  "the dark": (tab) => wait(tab, 1),
  "a question": goToTheQuestions,
  "the map": goToTheMorning,
  "the clean route": (tab) => goToTheMorning(tab).then(() => click(tab, "Show a clean route")),
};

for (const [name, goThere] of Object.entries(scenes)) {
  test(`${name} comes back as it was`, withTab(async (tab) => {
    await openInTheDark(tab, monday);
    await goThere(tab);
    await wait(tab, 0.2);
    const before = await picture(tab);
    await reset(tab, 0.5);
    await wait(tab, 0.2);
    assert.equal(await picture(tab), before);
  }));
}
