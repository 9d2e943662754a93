#!/usr/bin/env node
// Plays the Octarch, which has the longest wordings, with the browser's font made larger.
import assert from "node:assert/strict";
import { withTab } from "./chromium.mjs";

// Runs in the page. Lists each wording that's cut off, or that lies over something else.
function faults() {
  const all = selector => [...document.querySelectorAll(selector)];
  const box = element => element.getBoundingClientRect();
  const lines = element => {
    const texts = document.createTreeWalker(element, NodeFilter.SHOW_TEXT), found = [];
    while (texts.nextNode()) {
      if (texts.currentNode.parentElement.closest(".sr-only")) continue;
      const range = document.createRange();
      range.selectNode(texts.currentNode);
      found.push(...range.getClientRects());
    }
    return found;
  };

  // A line's box is a little taller than its letters.
  const slack = 1;
  const holds = (outer, line) => outer.left <= line.left + 0.1 && line.right <= outer.right + 0.1
    && outer.top <= line.top + slack && line.bottom <= outer.bottom + slack;
  const overlap = (a, b) => Math.min(a.right, b.right) > Math.max(a.left, b.left)
    && Math.min(a.bottom, b.bottom) - Math.max(a.top, b.top) > slack;

  const hasDialog = all("dialog").length > 0;
  const isScrolledAway = part =>
    part.closest("#spikes") && !holds(box(part.closest("ol")), box(part));
  const parts = all(hasDialog ? "dialog button" : ".count > *, .place, .caption, .finale, button")
    .filter(part => !isScrolledAway(part));
  const taken =
    parts.map(part => ({ part, boxes: part.matches("button") ? [box(part)] : lines(part) }));
  if (!hasDialog) taken.push(...all(".stage .body").map(part => ({ part, boxes: [box(part)] })));
  const page = { left: 0, right: innerWidth, top: -Infinity, bottom: Infinity };
  const found = new Set();
  for (const part of parts) {
    const frames = [box(part.closest("button, p")), page];
    for (const line of lines(part)) {
      if (!frames.every(it => holds(it, line))) found.add(`"${part.textContent}" doesn't fit`);
      for (const other of taken) {
        if (other.part === part || !other.boxes.some(it => overlap(it, line))) continue;
        found.add(`"${part.textContent}" lies over "${other.part.textContent || "the creature"}"`);
      }
    }
  }
  return [...found];
}

const boxesOf = selector => [...document.querySelectorAll(selector)].map(element => {
  const { x, y, width, height } = element.getBoundingClientRect();
  return [x + scrollX, y + scrollY, width, height].map(it => it.toFixed(1)).join(" ");
});

async function openOctarch(tab) {
  const features = [{ name: "prefers-reduced-motion", value: "reduce" }];
  await tab.send("Emulation.setEmulatedMedia", { features });
  await tab.click("Grand Octarch");
}

function resize(tab, width) {
  const device = { width, height: 800, deviceScaleFactor: 1, mobile: false };
  return tab.send("Emulation.setDeviceMetricsOverride", device);
}

// > is Right, and $ is End.
async function type(tab, letters) {
  const named = { ">": "ArrowRight", $: "End" };
  for (const letter of letters) await tab.press(named[letter] ?? letter, "");
  await tab.nextFrame();
}

for (const fontSize of [20, 24]) {
  await withTab({ fontSize }, async tab => {
    await resize(tab, 390);
    await openOctarch(tab);
    const tools = await tab.run(boxesOf, ".tools button");
    await type(tab, "cadclacbec$");
    const heading = await tab.texts(".count > *, .place");
    assert.deepEqual(heading, ["10 moves", "Par 10", "Round 1, after move 10"]);
    assert.match((await tab.texts(".caption"))[0], /may steady it\.$/);
    assert.deepEqual(await tab.run(faults), []);
    assert.deepEqual(await tab.run(boxesOf, ".tools button"), tools);
  });
}

// These are on both sides of each width at which the layout changes.
const widths = [360, 389, 390, 430, 560, 900, 901, 1099, 1100, 1920];

const otherSolutions = {
  "Common Mudpip": "abab", "Lantern Gulper": "babac", "Velvet Mothray": "cacba",
  "Parlor Jelly": "cdabada", "Latchback Crab": "dcadbla", "Leaky Whelk": "badbacbd",
  "Pocket Leviathan": "bdlbabcdc",
};

async function feedTheOthers(tab) {
  for (const [title, letters] of Object.entries(otherSolutions)) {
    await tab.click(title);
    await type(tab, letters);
  }
  await tab.click("Grand Octarch");
}

// Each stage is played on from the last, and has some words to show that it was reached.
const stages = [
  ["Press a chamber", tab => type(tab, "")],
  ["A is empty.", tab => type(tab, "caa")],
  ["so undo to make par", tab => type(tab, "llh")],
  ["the fewest possible", tab => type(tab, "zzdclacbec$")],
  [", gave the brain", tab => type(tab, "w")],
  ["Round 11, after move 10", tab => type(tab, "$" + ">".repeat(100))],
  ["100 over par", tab => type(tab, "$" + "l".repeat(100) + "$")],
  ["Stop", tab => type(tab, "s")],
  ["You've woken them all.", feedTheOthers],
  ["0 moves", tab => type(tab, "r")],
  ["Back to the creature", tab => tab.click("How to play")],
];

// The awards are only buttons once they're won.
const pressable = ".limit, .reach, .tools button, .trace, .awards button:enabled";

const problems = [];

function playAt(fontSize) {
  return withTab({ fontSize }, async tab => {
    await openOctarch(tab);
    const firstBoxes = new Map();
    for (const [words, play] of stages) {
      await play(tab);
      assert.ok((await tab.texts(".page"))[0].includes(words), `the page doesn't say "${words}"`);
      for (const width of widths) {
        await resize(tab, width);
        const found = await tab.run(faults);
        for (const [index, box] of (await tab.run(boxesOf, pressable)).entries()) {
          const key = `${width} ${index}`, first = firstBoxes.get(key) ?? box;
          firstBoxes.set(key, first);
          if (box !== first) found.push(`a control moved from ${first} to ${box}`);
        }
        problems.push(...found.map(it => `${fontSize} px, ${width} wide, at "${words}": ${it}`));
      }
    }
  });
}

await Promise.all([16, 18, 20, 24].map(playAt));
assert.equal(problems.length, 0, problems.join("\n"));
