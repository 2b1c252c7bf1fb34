#!/usr/bin/env node
// The words of the label beside the pointer. A page test can see only the canvas's colors.
import { expect, press_button, with_chromium } from "./support/chromium.mjs";

// This runs in the page, before the game. Only a label is painted in 16-pixel letters.
function prepare() {
  const fill_text = CanvasRenderingContext2D.prototype.fillText;
  CanvasRenderingContext2D.prototype.fillText = function (text, ...place) {
    if (this.font.includes("16px")) window.label = text;
    fill_text.call(this, text, ...place);
  };
}

// These are in the pool's units, as in site/src/picture/layout.stet.
const red = { x: -205, y: -140 };
const sea = { x: 420, y: 360 };

// The spot after some letters of one of Red's five arms.
function on_red(place, letters) {
  const angle = ((place * 72 - 90) * Math.PI) / 180, distance = 27 + 20 * letters;
  return { x: red.x + distance * Math.cos(angle), y: red.y + distance * Math.sin(angle) };
}

await with_chromium(async ({ address, send, run }) => {
  async function press(...names) {
    for (const name of names) await run(press_button, name);
  }

  async function mouse(type, spot) {
    const box = await run(() => document.querySelector("#pool").getBoundingClientRect().toJSON());
    const scale = Math.min(box.width / 890, box.height / 810);
    const x = box.x + box.width / 2 + spot.x * scale, y = box.y + box.height / 2 + spot.y * scale;
    const button = type === "mouseMoved" ? "none" : "left";
    await send("Input.dispatchMouseEvent", { type, x, y, button, clickCount: 1 });
  }

  async function label_at(spot) {
    await mouse("mouseMoved", spot);
    return run(async () => {
      await new Promise(requestAnimationFrame);
      window.label = null;
      for (const _ of [1, 2]) await new Promise(requestAnimationFrame);
      return window.label;
    });
  }

  // With reduced motion, every starfish is in its place by the next frame.
  await send("Emulation.setEmulatedMedia", { features: [{ name: "prefers-reduced-motion", value: "reduce" }] });
  await send("Emulation.setDeviceMetricsOverride", { width: 1000, height: 700, deviceScaleFactor: 1, mobile: false });
  await send("Page.addScriptToEvaluateOnNewDocument", { source: `(${prepare})()` });
  await send("Page.navigate", { url: address });

  await press("Pools", "First snip");
  expect("between PLAN and ET", await label_at(on_red(1, 4)), "PLAN / ET");

  await press("CANDLE", "Snip after CAND");
  for (const [side, letters] of [["stump", "y"], ["piece", "app"]]) {
    await run((id) => document.getElementById(id).focus(), `field-${side}`);
    await send("Input.insertText", { text: letters });
  }

  await press("Grow both");
  expect("in a full pool", await label_at(on_red(1, 4)), "No room to snip PLANET");

  await press("Start over", "Release Purple");
  await mouse("mousePressed", red);
  expect("the last starfish at sea", await label_at(sea), "The last one has to stay");
  await mouse("mouseReleased", sea);

  await press("Pools", "Tough shell");
  const oyster = on_red(2, 3);
  expect("on OYSTER", await label_at(oyster), "OYSTER can't be cut");
  await mouse("mousePressed", oyster);
  await mouse("mouseReleased", oyster);
  expect(
    "the panel after a click on OYSTER",
    await run(() => document.querySelector(".cutter > p")?.textContent),
    "This word can't be cut. Wherever you snip it, one part has no other word to grow into.",
  );
});
