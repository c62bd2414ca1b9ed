#!/usr/bin/env node
// What the canvas shows after the browser has reset its graphics.
import assert from "node:assert/strict";
import test from "node:test";
import {
  anyField, captionHas, click, dice, goToTheMorning, goToTheQuestions, monday, open, openInTheDark,
  openInTheLight, press, starsEarned, wait, walk, withTab,
} from "./support/playing.mjs";

const picture = (tab) => tab.run(() => probe.picture());

// Chromium's GPU process really crashes. The page has frames for `seconds` while it's gone.
async function reset(tab, seconds) {
  await tab.run((frames) => {
    field.addEventListener("contextlost", async () => {
      while (frames-- > 0) await probe.frame(100);
      window.hasBeenLost = true;
    });
  }, seconds * 10);
  await tab.crashGpu();
  await tab.until(() => window.hasBeenLost && probe.countLost() === 0);
}

async function isRopeShownBeforeDark(tab, x, y) {
  let isShown = false;
  for (let frames = 0; frames < 100 && !await captionHas(tab, "Walk home"); frames++) {
    await wait(tab, 0.1);
    isShown ||= await tab.run((...point) => probe.pixels(...point, 1, 1)[2] > 170, x, y);
  }
  return isShown;
}

for (const hasSeenEnough of [false, true]) {
  const title = `the beam still shows Tomasz's rope${hasSeenEnough ? ", though F was pressed" : ""}`;
  test(title, withTab(async (tab) => {
    await openInTheLight(tab, monday);
    await wait(tab, 0.5);
    if (hasSeenEnough) await press(tab, "KeyF");
    await reset(tab, hasSeenEnough ? 2 : 0.5);
    assert.ok(await isRopeShownBeforeDark(tab, 653, 732));
    assert.deepEqual(await tab.run(() => [...probe.pixels(653, 732, 1, 1)]), [6, 8, 18, 255]);
    await walk(tab, "16E ^ 25E");
    await goToTheMorning(tab);
    assert.equal(await starsEarned(tab), "3 of 3 stars");
  }));
}

const scenes = {
  "the dark": (tab) => wait(tab, 1),
  "a question": goToTheQuestions,
  "the map": goToTheMorning,
  "the clean route": (tab) => goToTheMorning(tab).then(() => click(tab, "Show a clean route")),
};

for (const [name, goThere] of Object.entries(scenes)) {
  test(`${name} comes back as it was`, withTab(async (tab) => {
    await openInTheDark(tab, monday);
    await goThere(tab);
    await wait(tab, 0.2);
    const before = await picture(tab);
    await reset(tab, 0.5);
    await wait(tab, 0.2);
    assert.equal(await picture(tab), before);
  }));
}

// Either canvas can go without the other, and for any number of frames. A hidden tab has none.
function anyReset(below, start) {
  return [["shown"], ["kept"], ["shown", "kept"], ["kept", "shown"]][below(4)].flatMap((which) => [
    { frame: start, step: "lose", which },
    { frame: start + [0, 1, 2, 20][below(4)], step: "restore", which },
  ]);
}

// Plays `frames` frames, with each event before the frame that it names, and returns their pictures.
function film(tab, frames, milliseconds, events) {
  return tab.run(async (frames, milliseconds, events) => {
    const pictures = [];
    for (let n = 0; n < frames; n++) {
      for (const { step, which } of events.filter((it) => it.frame === n)) probe[step](which);
      await probe.frame(milliseconds);
      pictures.push(probe.picture());
    }
    return pictures;
  }, frames, milliseconds, events);
}

test("whenever the resets come, the sweep shows all that it would have", withTab(async (tab) => {
  const below = dice(1);
  for (let round = 0; round < 12; round++) {
    // The first two are left to flicker out, and the rest are hurried.
    const [field, isHurried] = [anyField(below), round >= 2];
    const frames = isHurried ? 12 : 85, first = below(frames - 2);
    const resets = [...anyReset(below, first), ...anyReset(below, first + 20 + below(4))];
    const films = [];
    for (const events of [[], resets]) {
      await openInTheLight(tab, field);
      if (isHurried) await press(tab, "KeyF");
      films.push(await film(tab, events.length ? frames + 45 : frames, 100, events));
      assert.ok(await captionHas(tab, "Walk home"));
    }

    const unseen = [...films[0].keys()].filter((n) => !films[1].includes(films[0][n]));
    assert.deepEqual({ field, resets, unseen }, { field, resets, unseen: [] });
  }
}));

test("after any reset, every screen is as it would have been", withTab(async (tab) => {
  const way = {
    "the first screen": () => open(tab, monday),
    "a stumble": () => openInTheDark(tab, monday).then(() => walk(tab, "17E")).then(async () => {
      await press(tab, "ArrowRight");
      await wait(tab, 0.5);
    }),
    "a mark": () => goToTheQuestions(tab).then(() => press(tab, "ArrowRight")),
    "the replay": async () => {
      for (const key of ["Enter", "Escape"]) await press(tab, key);
      await wait(tab, 1.5);
    },
    "the map": () => wait(tab, 5),
    "the route": () => click(tab, "Show a clean route"),
    "the answers": () => click(tab, "Show what I remembered"),
  };

  // No time passes in these frames, so even a moving picture has to come back the same.
  const below = dice(2), expected = {};
  for (const resets of [0, 4]) {
    for (const [screen, goThere] of Object.entries(way)) {
      await goThere();
      const [arrived] = await film(tab, 1, 0, []);
      expected[screen] ??= arrived;
      assert.equal(arrived, expected[screen], screen);
      for (let n = 0; n < resets; n++) {
        const events = anyReset(below, 0);
        const pictures = await film(tab, Math.max(...events.map((it) => it.frame)) + 1, 0, events);
        assert.equal(pictures.at(-1), arrived, `${screen}, after ${JSON.stringify(events)}`);
      }
    }
  }
}));
