#!/usr/bin/env node
// Reads the page in both high-contrast themes. It goes by pictures, since Chromium may paint text in
// another color than its styles give. A page test has neither those themes nor a picture's pixels.
import { withTab } from "./support/chromium.mjs";

// This is WCAG's enhanced contrast for text.
const readable = 7;

function fail(message) {
  console.error(message);
  process.exitCode = 1;
}

// Each piece of text in a match has to stand out from the commonest color behind it.
async function expectReadable(tab, theme, selector) {
  await tab.photograph("shown");
  const pieces = await tab.run(selector => [...document.querySelectorAll(selector)].flatMap(element => {
    const walker = document.createTreeWalker(element, NodeFilter.SHOW_TEXT), pieces = [];
    while (walker.nextNode()) {
      if (!walker.currentNode.data.trim()) continue;
      const range = new Range();
      range.selectNode(walker.currentNode);
      const pixels = shown(range.getClientRects()[0]).sort((a, b) => a - b);
      const ground = pixels[pixels.length >> 1] + 0.05;
      const contrast = Math.max(ground / (pixels[0] + 0.05), (pixels.at(-1) + 0.05) / ground);
      pieces.push({ text: range.toString(), contrast });
    }
    return pieces;
  }), selector);

  if (pieces.length === 0) fail(`${theme}: nothing shows of ${selector}`);
  for (const { text, contrast } of pieces) {
    if (contrast < readable) fail(`${theme}: "${text}" has a contrast of ${contrast.toFixed(1)}`);
  }
}

async function sayGoodbye(tab, person, topic = "Just stay a while") {
  await tab.click(`[data-way=${person}]`);
  await tab.click(".actions .primary");
  await tab.click(".topics button", topic);
  await tab.click(".actions .primary");
}

await Promise.all(["dark", "light"].map(theme => withTab(async tab => {
  await tab.call("Emulation.setDeviceMetricsOverride", { width: 1280, height: 900, deviceScaleFactor: 2, mobile: false });
  await tab.call("Emulation.setEmulatedMedia", {
    features: [{ name: "forced-colors", value: "active" }, { name: "prefers-color-scheme", value: theme }],
  });

  await tab.click("[role=tab]", "Atlas");
  await tab.click(".replan", "A letter to Tomas");
  await tab.click("[role=tab]", "Walk");
  await sayGoodbye(tab, "osip");
  await expectReadable(tab, theme, ".way");
  await tab.click(".pin", "Runa");
  await expectReadable(tab, theme, "[data-way=runa], [role=tab]");
})));
