// Ways for a script to play, like those in site/src/helpers.tests.
import { inChromium } from "./chromium.mjs";

export const monday = "/?night=monday&pitch=3";

export function withTab(play) {
  return () => inChromium(async (tab) => {
    await tab.inject("probe.js");
    await play(tab);
  });
}

// `name` is the browser's own, such as "ArrowRight", "Space" or "KeyF".
export function keyEvent(tab, type, name, autoRepeat = false) {
  const key = name === "Space" ? " " : name.replace(/^Key(.)/, (_, it) => it.toLowerCase());
  return tab.send("Input.dispatchKeyEvent", { type, key, code: name, autoRepeat });
}

export async function press(tab, name) {
  await keyEvent(tab, "keyDown", name);
  await keyEvent(tab, "keyUp", name);
}

// There are ten frames to a second.
export function wait(tab, seconds) {
  return tab.run(async (frames) => {
    while (frames-- > 0) await probe.frame(100);
  }, Math.round(seconds * 10));
}

export function texts(tab, selector) {
  return tab.run((it) => [...document.querySelectorAll(it)].map((at) => at.textContent), selector);
}

export async function captionHas(tab, words) {
  return (await texts(tab, ".caption"))[0].includes(words);
}

export async function waitForCaption(tab, words) {
  for (let frames = 0; !await captionHas(tab, words); frames++) {
    if (frames > 200) throw new Error(`the caption never said "${words}"`);
    await wait(tab, 0.1);
  }
}

export function click(tab, words) {
  return tab.run((it) => {
    [...document.querySelectorAll("button, label")].find((at) => at.textContent === it).click();
  }, words);
}

export async function open(tab, address) {
  await tab.visit(address);
  await tab.until(() => document.querySelector(".caption"));
  await wait(tab, 0.3);
}

export async function openInTheLight(tab, address) {
  await open(tab, address);
  await press(tab, "KeyF");
  await waitForCaption(tab, "Remember the ropes");
}

export async function openInTheDark(tab, address) {
  await openInTheLight(tab, address);
  await press(tab, "KeyF");
  await waitForCaption(tab, "Walk home");
}

// In "16E ^ 2W", a number and a letter are strides, and ^ is Space. It waits out any stumbles.
export async function walk(tab, moves) {
  const keys = { N: "ArrowUp", S: "ArrowDown", W: "ArrowLeft", E: "ArrowRight" };
  for (const move of moves.split(" ")) {
    if (move === "^") await press(tab, "Space");
    for (let strides = parseInt(move); strides > 0; strides--) {
      await press(tab, keys[move.at(-1)]);
      await wait(tab, 1.1);
    }
  }
}

// The camper gives up, unless they're in bed.
export async function goToTheQuestions(tab) {
  if (!await captionHas(tab, "Question")) await click(tab, "Give up and sleep on the grass");
  await waitForCaption(tab, "Question 1");
}

// Confirms each mark, which has to be a multiple of 10 cm, and skips any questions that are left.
// This returns once the map has stopped changing.
export async function goToTheMorning(tab, marks = []) {
  await goToTheQuestions(tab);
  for (const mark of marks) {
    for (let presses = Math.abs(mark - 400) / 10; presses >= 0; presses--) {
      await press(tab, mark < 400 ? "ArrowLeft" : "ArrowRight");
    }
    await press(tab, "Enter");
  }
  await press(tab, "Escape");
  await wait(tab, 6);
}

export function starsEarned(tab) {
  return tab.run(() => document.querySelector(".verdict .stars").ariaLabel);
}

// Returns a function that draws a whole number below its argument, the same ones on every run.
export function dice(seed) {
  return (limit) => {
    seed = (Math.imul(seed, 1664525) + 1013904223) >>> 0;
    return Math.floor(seed / 2 ** 32 * limit);
  };
}

export function anyField(below) {
  const nights = ["monday", "tuesday", "wednesday", "thursday", "friday", "saturday", "sunday"];
  return `/?night=${nights[below(7)]}&pitch=${below(1_000_000)}`;
}
