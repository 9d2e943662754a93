#!/usr/bin/env node
// Plays on keyboards that aren't American.
import assert from "node:assert/strict";
import { withTab } from "./chromium.mjs";

// Each step has what a key types, its place, the trace that it leaves, and how it's pressed.
const steps = [
  // Russian
  ["ф", "KeyA", "A"],
  ["и", "KeyB", "AB"],
  ["ф", "KeyA", "ABA"],
  ["и", "KeyB", "ABAB"],
  ["я", "KeyZ", "ABA"],
  ["к", "KeyR", ""],
  ["ф", "KeyA", "", { ctrl: true }],
  ["ф", "KeyA", "", { alt: true }],
  ["Ф", "KeyA", "", { shift: true }],
  ["ф", "KeyA", "", { repeat: true }],
  ["Ф", "KeyA", "A"], // with Caps Lock
  ["я", "KeyZ", "", { repeat: true }],

  // French
  ["q", "KeyA", ""],
  ["a", "KeyQ", "A"],
  ["w", "KeyZ", "A"],
  ["z", "KeyW", ""],
];

await withTab({}, async tab => {
  for (const [key, code, trace, how] of steps) {
    await tab.press(key, code, how);
    await tab.nextFrame();
    const shown = (await tab.texts(".trace .made")).join("");
    assert.equal(shown, trace, `${key} at ${code} left "${shown}", and not "${trace}"`);
  }
});

// No key reaches the game while How to play is open.
await withTab({}, async tab => {
  await tab.click("How to play");
  await tab.press("ф", "KeyA");
  await tab.nextFrame();
  assert.deepEqual(await tab.texts(".trace .made"), []);
  await tab.press("Escape", "Escape", { keyCode: 27 });
  await tab.nextFrame();
  await tab.press("ф", "KeyA");
  await tab.nextFrame();
  assert.deepEqual(await tab.texts(".trace .made"), ["A"]);
});

// What each keyboard types in the places of the letters that the game uses.
const usLetters = [..."ABCDEHLRSWZ"];
const keyboards = {
  American: "a b c d e h l r s w z",
  Russian: "ф и с в у р д к ы ц я",
  Greek: "α β ψ δ ε η λ ρ σ ς ζ",
  Arabic: "ش ﻻ ؤ ي ث ا م ق س ص ئ",
  Hindi: "ो व म ् ा प त ी े ै ॆ",
  Korean: "ㅁ ㅠ ㅊ ㅇ ㄷ ㅗ ㅣ ㄱ ㄴ ㅈ ㅋ",
};

// A game on the Octarch that uses every one of those, and what the page then has at each stage.
const game = [
  ["H", ".caption", /^Squeeze C\./],
  ["CADCLACBEC", ".trace .made", /^CADCLACBEC$/],
  ["W", ".caption", /^Move \d+, \w, gave/],
  ["S", ".encore", /^Stop/],
  ["Z", ".trace .made", /^CADCLACBE$/],
  ["R", ".trace .made", /^$/],
];

await withTab({}, async tab => {
  await tab.click("Grand Octarch");
  for (const [name, typed] of Object.entries(keyboards)) {
    const keys = typed.split(" ");
    for (const [letters, part, expected] of game) {
      for (const it of letters) await tab.press(keys[usLetters.indexOf(it)], `Key${it}`);
      await tab.nextFrame();
      assert.match((await tab.texts(part)).join(""), expected, `${name}, after ${letters}`);
    }
  }
});
