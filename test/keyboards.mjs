#!/usr/bin/env node
// Plays the Mudpip on keyboards that aren't American.
import assert from "node:assert/strict";
import { withTab } from "./chromium.mjs";

// Each step has what a key types, its place, the trace that it leaves, and how it's pressed.
const steps = [
  // Russian
  ["ф", "KeyA", "A"],
  ["и", "KeyB", "AB"],
  ["ф", "KeyA", "ABA"],
  ["и", "KeyB", "ABAB"],
  ["я", "KeyZ", "ABA"],
  ["к", "KeyR", ""],
  ["ф", "KeyA", "", { ctrl: true }],
  ["ф", "KeyA", "", { alt: true }],
  ["Ф", "KeyA", "", { shift: true }],
  ["ф", "KeyA", "", { repeat: true }],
  ["Ф", "KeyA", "A"], // with Caps Lock
  ["я", "KeyZ", "", { repeat: true }],

  // French
  ["q", "KeyA", ""],
  ["a", "KeyQ", "A"],
  ["w", "KeyZ", "A"],
  ["z", "KeyW", ""],
];

await withTab({}, async tab => {
  for (const [key, code, trace, how] of steps) {
    await tab.press(key, code, how);
    await tab.nextFrame();
    const shown = (await tab.texts(".trace .made")).join("");
    assert.equal(shown, trace, `${key} at ${code} left "${shown}", and not "${trace}"`);
  }
});
