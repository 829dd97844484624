#!/usr/bin/env node
// A page test's tabs answer each other at once. These run side by side, and one may be slow.
import assert from "node:assert/strict";
import { setTimeout as sleep } from "node:timers/promises";
import { withBrowser } from "./support/chromium.mjs";

const save = JSON.stringify({
  settings: { pond: 2, rival: "friend", head_start: "violet" },
  moves: [{ kind: "swim", from: 105, to: 91 }],
});

const isPondTwo = () => document.querySelector(".matchup").textContent.startsWith("Pond 2 ");

// In 5 seconds, the second tab's computer has time to open pond 1 and save it.
for (const busySeconds of [0, 5]) {
  await withBrowser(async (browser) => {
    const [first, second] = [await browser.openTab(), await browser.openTab()];
    await first.send("Page.enable");
    await first.send("Page.addScriptToEvaluateOnNewDocument", { source: `localStorage.setItem("game", '${save}')` });
    await first.visit();

    // A tab isn't told of what it erases itself.
    await first.run(() => localStorage.clear());
    await Promise.all([
      first.run((seconds) => {
        for (const end = Date.now() + 1000 * seconds; Date.now() < end; );
      }, busySeconds),
      second.visit(),
    ]);

    await second.until(isPondTwo);
    await sleep(3000);
    for (const tab of [first, second]) {
      assert.ok(await tab.run(isPondTwo), `the game was replaced, with a tab busy for ${busySeconds} s`);
      assert.equal(await tab.run(() => localStorage.getItem("game")), save);
    }
  });
}
