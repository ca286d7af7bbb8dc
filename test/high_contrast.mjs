#!/usr/bin/env node
// Reads the page in both high-contrast themes. It goes by pictures, since Chromium may paint text in
// another color than its styles give. A page test has neither those themes nor a picture's pixels.
import { withTab } from "./support/chromium.mjs";

// This is WCAG's enhanced contrast for text.
const readable = 7;

function fail(message) {
  console.error(message);
  process.exitCode = 1;
}

// Whatever says that it's chosen, on whichever screen is showing. `expected` is some of their words.
async function checkChosen(tab, theme, expected) {
  const count = await tab.run(async () => {
    await new Promise(requestAnimationFrame);
    const scope = document.querySelector("dialog[open]") ?? document;
    window.chosen = scope.querySelectorAll(
      "[aria-pressed=true], [aria-selected=true], [aria-checked=true], [aria-current], .picked, .chosen",
    );
    return chosen.length;
  });

  const seen = [];
  for (let i = 0; i < count; i++) {
    await photographChosen(tab, i);
    for (const { text, contrast } of await tab.run(contrastOfText, i)) {
      seen.push(text);
      if (contrast < readable) fail(`${theme}: "${text}" has a contrast of ${contrast.toFixed(1)}`);
    }
  }

  // This comes last, since it has the page painted afresh.
  for (let i = 0; i < count; i++) {
    await photographChosen(tab, i);
    const [text, mark] = [await tab.run(i => chosen[i].textContent, i), await thicknessOfMark(tab, i)];
    if (mark < 1.5) fail(`${theme}: "${text}" hardly looks chosen (${mark.toFixed(1)})`);
  }

  for (const text of expected) {
    if (!seen.includes(text)) fail(`${theme}: "${text}" isn't among what's chosen`);
  }
}

async function photographChosen(tab, i) {
  await tab.run(i => chosen[i].scrollIntoView({ block: "nearest" }), i);
  await tab.photograph("shown");
}

// How far each piece of text stands out from most of what's behind it. This runs in the page.
function contrastOfText(i) {
  const walker = document.createTreeWalker(chosen[i], NodeFilter.SHOW_TEXT), pieces = [];
  while (walker.nextNode()) {
    if (!walker.currentNode.data.trim()) continue;
    const range = new Range();
    range.selectNode(walker.currentNode);
    const pixels = shown(range.getClientRects()[0]).sort((a, b) => a - b);
    const ground = pixels[pixels.length >> 1] + 0.05;
    const contrast = Math.max(ground / (pixels[0] + 0.05), (pixels.at(-1) + 0.05) / ground);
    pieces.push({ text: range.toString(), contrast });
  }

  return pieces;
}

// How much plainly changes if it stops being chosen, as the width of a line all around it.
async function thicknessOfMark(tab, i) {
  await tab.run(i => {
    const element = chosen[i];
    window.box = element.getBoundingClientRect();
    window.attributes = [...element.attributes].map(({ name, value }) => [name, value]);
    for (const state of ["pressed", "selected", "checked", "current"]) element.removeAttribute(`aria-${state}`);
    element.classList.remove("picked", "chosen");
  }, i);
  await tab.photograph("unchosen");
  return tab.run(i => {
    for (const [name, value] of attributes) chosen[i].setAttribute(name, value);
    const around = { x: box.x - 8, y: box.y - 8, width: box.width + 16, height: box.height + 16 };
    const [before, after] = [shown(around), unchosen(around)];
    const changed = before.filter((one, at) => Math.abs(Math.log((one + 0.05) / (after[at] + 0.05))) > Math.log(3));
    return changed.length / devicePixelRatio ** 2 / (2 * (box.width + box.height));
  }, i);
}

async function sayGoodbye(tab, person) {
  await tab.click(`[data-way=${person}]`);
  await tab.click(".actions .primary");
  await tab.click(".topics button", "Just stay a while");
  await tab.click(".actions .primary");
}

async function walkToTheEnd(tab) {
  await sayGoodbye(tab, "runa");
  await sayGoodbye(tab, "mam");
  await tab.click(".subject", "Father’s watch");
}

await Promise.all(["dark", "light"].map(theme => withTab(async tab => {
  await tab.call("Emulation.setDeviceMetricsOverride", { width: 1280, height: 900, deviceScaleFactor: 2, mobile: false });
  await tab.call("Emulation.setEmulatedMedia", {
    features: [{ name: "forced-colors", value: "active" }, { name: "prefers-color-scheme", value: theme }],
  });

  await tab.click("[role=tab]", "Atlas");
  await tab.click(".replan", "A letter to Tomas");
  await checkChosen(tab, theme, ["Atlas", "In your plan"]);
  await tab.click("[role=tab]", "Walk");
  await sayGoodbye(tab, "osip");
  await tab.click(".pin", "Runa");
  await checkChosen(tab, theme, [
    "Walk",
    "Cross",
    "Runa",
    "Iron Bridge to Old Market",
    "Gives up your plan",
    "Puts Tomas, Miss Adler, Pia and Kasimir out of reach",
    "Leaves room for 3 goodbyes in all, where another way leaves 6",
  ]);
  await tab.click("[data-way=kasimir]");
  await checkChosen(tab, theme, ["Keeps to your plan", "Puts nobody out of reach"]);

  // Two walks to one ending, with Tomas put right by letter, and planned for the second.
  await tab.click("[role=tab]", "Atlas");
  await tab.click(".replan", "A letter to Tomas");
  await tab.click("[role=tab]", "Walk");
  await walkToTheEnd(tab);
  await tab.click(".actions .primary", "Post");
  await tab.click(".actions .primary", "Walk it again");
  await tab.click("[role=tab]", "Notebook");
  await tab.click(".replan", "Tomas");
  await checkChosen(tab, theme, ["Notebook", "In your plan"]);
  await tab.click("[role=tab]", "Walk");
  await sayGoodbye(tab, "osip");
  await walkToTheEnd(tab);
  await checkChosen(tab, theme, ["Apologize", "Pass on: Father’s watch", "in your plan"]);
  await tab.click("[role=tab]", "Atlas");
  await tab.click(".found");
  await checkChosen(tab, theme, ["Walk 2"]);
  await tab.click("dialog button", "Close");
  await tab.click("[role=tab]", "Towns");
  await checkChosen(tab, theme, ["Towns", "Lindenwick, no. 1736"]);
})));
