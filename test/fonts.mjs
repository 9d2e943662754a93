#!/usr/bin/env node
// Plays the Octarch, which has the longest wordings, with the browser's font made larger.
import assert from "node:assert/strict";
import { withTab } from "./chromium.mjs";

// Runs in the page. Lists each wording that's cut off, or that lies over something else.
function faults() {
  const all = selector => [...document.querySelectorAll(selector)];
  const box = element => element.getBoundingClientRect();
  const lines = element => {
    const texts = document.createTreeWalker(element, NodeFilter.SHOW_TEXT), found = [];
    while (texts.nextNode()) {
      if (texts.currentNode.parentElement.closest(".sr-only")) continue;
      const range = document.createRange();
      range.selectNode(texts.currentNode);
      found.push(...range.getClientRects());
    }
    return found;
  };

  // A line's box is a little taller than its letters.
  const slack = 1;
  const holds = (outer, line) => outer.left <= line.left + 0.1 && line.right <= outer.right + 0.1
    && outer.top <= line.top + slack && line.bottom <= outer.bottom + slack;
  const overlap = (a, b) => Math.min(a.right, b.right) > Math.max(a.left, b.left)
    && Math.min(a.bottom, b.bottom) - Math.max(a.top, b.top) > slack;

  const hasDialog = all("dialog").length > 0;
  const parts = all(hasDialog ? "dialog button" : ".count > *, .place, .caption, .finale, button");
  const taken = parts.map(part => ({ part, boxes: part.matches("button") ? [box(part)] : lines(part) }));
  if (!hasDialog) taken.push(...all(".stage .body").map(part => ({ part, boxes: [box(part)] })));
  const page = { left: 0, right: innerWidth, top: -Infinity, bottom: Infinity };
  const found = new Set();
  for (const part of parts) {
    // Spikes scroll out of sight on purpose.
    const frames = [box(part.closest("button, p")), ...part.closest("#spikes") ? [] : [page]];
    for (const line of lines(part)) {
      if (!frames.every(frame => holds(frame, line))) found.add(`"${part.textContent}" doesn't fit`);
      for (const other of taken) {
        if (other.part === part || !other.boxes.some(it => overlap(it, line))) continue;
        found.add(`"${part.textContent}" lies over "${other.part.textContent || "the creature"}"`);
      }
    }
  }
  return [...found];
}

const boxesOf = selector => [...document.querySelectorAll(selector)].map(element => {
  const { x, y, width, height } = element.getBoundingClientRect();
  return [x + scrollX, y + scrollY, width, height].map(it => it.toFixed(1)).join(" ");
});

async function openOctarch(tab) {
  const features = [{ name: "prefers-reduced-motion", value: "reduce" }];
  await tab.send("Emulation.setEmulatedMedia", { features });
  await tab.click("Grand Octarch");
}

function resize(tab, width) {
  const device = { width, height: 800, deviceScaleFactor: 1, mobile: false };
  return tab.send("Emulation.setDeviceMetricsOverride", device);
}

// > is Right, and $ is End.
async function type(tab, letters) {
  for (const letter of letters) await tab.press({ ">": "ArrowRight", $: "End" }[letter] ?? letter, "");
  await tab.nextFrame();
}

for (const fontSize of [20, 24]) {
  await withTab({ fontSize }, async tab => {
    await resize(tab, 390);
    await openOctarch(tab);
    const tools = await tab.run(boxesOf, ".tools:not(.encore) button");
    await type(tab, "cadclacbec$");
    assert.deepEqual(await tab.texts(".count > *, .place"), ["10 moves", "Par 10", "Round 1, after move 10"]);
    assert.match((await tab.texts(".caption"))[0], /may steady it\.$/);
    assert.deepEqual(await tab.run(faults), []);
    assert.deepEqual(await tab.run(boxesOf, ".tools:not(.encore) button"), tools);
  });
}
