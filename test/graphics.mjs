#!/usr/bin/env node
// The picture has to outlast a restart of the browser's graphics, which wipes every canvas.
import assert from "node:assert/strict";
import { withBrowser } from "./support/chromium.mjs";

// Runs in the page before it loads. It notes each canvas's pen, on show or not, and each restoration.
function watchCanvases() {
  window.pens = new Set();
  window.restorations = 0;
  const getContext = HTMLCanvasElement.prototype.getContext;
  HTMLCanvasElement.prototype.getContext = function (...args) {
    const pen = getContext.apply(this, args);
    if (!pens.has(pen)) this.addEventListener("contextrestored", () => restorations++);
    pens.add(pen);
    return pen;
  };
}

// Pond 1 between friends. With reduced motion, the picture stands still, and so can be compared.
async function openPond(browser) {
  const tab = await browser.openTab();
  const save = JSON.stringify({ settings: { pond: 1, rival: "friend" }, moves: [] });
  await tab.resize(1280, 800);
  await tab.send("Emulation.setEmulatedMedia", { features: [{ name: "prefers-reduced-motion", value: "reduce" }] });
  await tab.send("Page.enable");
  await tab.send("Page.addScriptToEvaluateOnNewDocument", {
    source: `(${watchCanvases})(); localStorage.setItem("game", '${save}')`,
  });
  await tab.visit();
  return tab;
}

// Each cell's place, in half cells to the right of the middle and rows below it.
const spots = { 22: [3, -3], 35: [4, -2], 57: [-8, 0], 58: [-6, 0] };

async function clickCells(tab, cells) {
  const box = await tab.run(() => document.querySelector("#pond").getBoundingClientRect().toJSON());
  const scale = Math.min(box.width / 17, box.height / 11.2);
  for (const [column, row] of cells.map((cell) => spots[cell])) {
    await tab.click(box.x + box.width / 2 + column * 0.5 * scale, box.y + box.height / 2 + row * 0.866 * scale);
  }
}

async function lookBackAt(tab, turn) {
  const box = await tab.run((at) => document.querySelectorAll(".chart .column")[at].getBoundingClientRect().toJSON(), turn - 1);
  await tab.click(box.x + box.width / 2, box.y + box.height / 2);
  await tab.until(() => document.querySelector(".comparison .moves button") !== null);
}

// What the page shows two frames from now, and what it has saved.
function look(tab) {
  return tab.run(async () => {
    for (const _ of [1, 2]) await new Promise(requestAnimationFrame);
    const pond = document.querySelector("#pond");
    const digest = await crypto.subtle.digest("SHA-256", new TextEncoder().encode(pond.toDataURL()));
    return {
      picture: btoa(String.fromCharCode(...new Uint8Array(digest))),
      score: [...document.querySelectorAll(".tally strong")].map((it) => it.textContent).join(" to "),
      words: document.querySelector(".stage").innerText,
      save: localStorage.getItem("game"),
    };
  });
}

async function restartGraphics(browser, tab) {
  const awaited = await tab.run(() => restorations + pens.size);
  await browser.send("Browser.crashGpuProcess");
  await tab.until((count) => restorations >= count, awaited);
}

await withBrowser(async (browser) => {
  const tab = await openPond(browser);
  await clickCells(tab, [35, 22, 57]);
  const picked = await look(tab);
  assert.match(picked.words, /Swim where\?/);
  await restartGraphics(browser, tab);
  assert.deepEqual(await look(tab), picked, "a restart changed the page, with a beetle picked");

  await clickCells(tab, [58]);
  const swum = await look(tab);
  assert.equal(swum.score, "57 to 61");
  assert.notEqual(swum.picture, picked.picture);

  await lookBackAt(tab, 2);
  const past = await look(tab);
  assert.equal(past.score, "51 to 68");
  await restartGraphics(browser, tab);
  assert.deepEqual(await look(tab), past, "a second restart changed the page, looking back");
});

// Wipes each canvas whose bit is set, and gives them back a frame apart.
function wipe(tab, bits) {
  return tab.run(async (chosen) => {
    const wiped = [...pens].filter((_, at) => (chosen >> at) & 1);
    for (const pen of wiped) pen.canvas.dispatchEvent(new Event("contextlost"));
    for (const pen of wiped) {
      pen.reset();
      pen.canvas.dispatchEvent(new Event("contextrestored"));
      await new Promise(requestAnimationFrame);
    }
  }, bits);
}

// Whichever canvases are wiped, and whenever, a game looks just as it would have. That includes the
// next move, since a layer that's seldom used may not be missed until then.
await withBrowser(async (browser) => {
  const tab = await openPond(browser);

  async function playThrough(bits) {
    await tab.visit();
    const seen = [];
    for (const step of [() => clickCells(tab, [35]), () => clickCells(tab, [22]), () => lookBackAt(tab, 1)]) {
      await step();
      seen.push(await look(tab));
      await wipe(tab, bits);
      seen.push(await look(tab));
    }

    return seen;
  }

  const unharmed = await playThrough(0);
  const count = await tab.run(() => pens.size);
  for (let bits = 1; bits < 2 ** count; bits++) {
    assert.deepEqual(await playThrough(bits), unharmed, `wiping canvases ${bits.toString(2)} changed the page`);
  }
});
