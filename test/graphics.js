#!/usr/bin/env node
// However the browser's graphics come and go, the picture shows the garden as it is now, and the
// game loses nothing.
const assert = require("node:assert/strict");
const { setTimeout: sleep } = require("node:timers/promises");
const { withPage } = require("./chromium.js");

withPage(async page => {
  await restartWhileThrashing(page);
  await setSpigot(page, 0);
  await expectTruePicture(page, "two restarts");
  for (const [cause, upset] of Object.entries(upsets)) {
    await upset(page);
    await expectTruePicture(page, cause);
  }

  // A browser may also take back just one canvas, and tell only that one.
  const count = await page.run(() => window.pens.length);
  assert(count > 0, "the page's canvases weren't found");
  for (let at = 0; at < count; at++) {
    await page.run(wipeCanvas, at);
    await expectTruePicture(page, `canvas ${at + 1} of ${count} was wiped`);
  }
});

const upsets = {
  "a restart with a resize in the middle": page => restartGraphics(page, async () => {
    await page.resize(1280, 790);
    await waitForFrames(page);
    await page.resize(1280, 800);
  }),
  "a restart while another tab is in front": async page => {
    const { targetId } = await page.toBrowser("Target.createTarget", { url: "about:blank" });
    while (!(await page.run(() => document.hidden))) {}
    await page.toBrowser("Browser.crashGpuProcess");
    await sleep(2000);
    await page.toBrowser("Target.closeTarget", { targetId });
    await page.send("Page.bringToFront");
    await sleep(2000);
  },
};

async function restartWhileThrashing(page) {
  const atFirst = await look(page);
  await setSpigot(page, 80);
  await sleep(4000);
  for (const restart of ["first", "second"]) {
    const before = await readGame(page);
    await restartGraphics(page);
    const after = await readGame(page);
    assert.equal(after.spigot, "80");
    assert(after.totals.every((total, i) => total >= before.totals[i]), "a total has gone down");
    assert(before.done.every(dare => after.done.includes(dare)), "something has been unticked");

    // The hose, its spray and the wet marks cover well under half of the ground.
    const changed = difference(atFirst, await look(page));
    assert(changed < 0.5, `after the ${restart} restart, ${percent(changed)} of the ground is gone`);
  }
}

// Chromium restarts its graphics by itself, and the canvas hears when they're back.
async function restartGraphics(page, meanwhile = () => {}) {
  await page.run(() => {
    window.restored = new Promise(resolve => {
      document.querySelector("canvas").addEventListener("contextrestored", () => resolve());
    });
  });

  await page.toBrowser("Browser.crashGpuProcess");
  await meanwhile();
  await page.run(() => window.restored);
}

// These two run in the page. The first keeps the pens of the picture that's painted next.
function collectPens() {
  const getContext = (window.getContext ??= HTMLCanvasElement.prototype.getContext);
  window.pens = [getContext.call(document.querySelector("canvas"), "2d")];
  HTMLCanvasElement.prototype.getContext = function (...choices) {
    window.pens.push(getContext.apply(this, choices));
    return window.pens.at(-1);
  };
}

function wipeCanvas(at) {
  const pen = window.pens[at];
  pen.reset();
  for (const name of ["contextlost", "contextrestored"]) pen.canvas.dispatchEvent(new Event(name));
}

// A resize paints everything afresh, so it shows what a garden at rest should look like.
async function expectTruePicture(page, cause) {
  let shown = await look(page);
  for (let last; !last || difference(last, shown) > 0.0001; shown = await look(page)) {
    last = shown;
    await sleep(200);
  }

  await page.resize(1280, 790);
  await waitForFrames(page);
  await page.run(collectPens);
  await page.resize(1280, 800);
  const wrong = difference(shown, await look(page));
  assert(wrong < 0.001, `after ${cause}, ${percent(wrong)} of the picture is wrong`);
}

// The canvas as the screen shows it, a few frames from now, with four bytes to a pixel.
async function look(page) {
  await waitForFrames(page);
  const { data } = await page.send("Page.captureScreenshot", { optimizeForSpeed: true });
  const pixels = await page.run(async png => {
    const pen = new OffscreenCanvas(960, 720).getContext("2d", { willReadFrequently: true });
    const file = new Blob([Uint8Array.from(atob(png), char => char.charCodeAt(0))]);
    pen.drawImage(await createImageBitmap(file), 0, 0);
    const bytes = pen.getImageData(0, 0, 960, 720).data;
    return btoa(Array.from(bytes, byte => String.fromCharCode(byte)).join(""));
  }, data);

  return Buffer.from(pixels, "base64");
}

// The share of the pixels that differ by more than a wet mark dries between two looks.
function difference(one, other) {
  let count = 0;
  for (let at = 0; at < one.length; at += 4) {
    if ([at, at + 1, at + 2].some(i => Math.abs(one[i] - other[i]) > 60)) count++;
  }

  return count / (one.length / 4);
}

function percent(share) { return `${(100 * share).toFixed(1)}%`; }

function waitForFrames(page) {
  return page.run(async () => {
    for (let frame = 0; frame < 3; frame++) await new Promise(requestAnimationFrame);
  });
}

function setSpigot(page, opening) {
  return page.run(value => {
    const slider = document.querySelector("[aria-label=Spigot]");
    slider.value = value;
    slider.dispatchEvent(new Event("input", { bubbles: true }));
  }, opening);
}

function readGame(page) {
  return page.run(() => {
    const texts = selector => [...document.querySelectorAll(selector)].map(each => each.textContent);
    return {
      spigot: document.querySelector("[aria-label=Spigot]").value,
      totals: texts(".ledger dd").map(text => Number(text.replaceAll(",", ""))),
      done: texts(".done"),
    };
  });
}
