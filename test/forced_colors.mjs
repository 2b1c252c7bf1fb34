#!/usr/bin/env node
// With the browser's colors forced, words can be read and pearls counted. It goes by the pixels.
import { expect, press_button, with_chromium } from "./support/chromium.mjs";

const save = `{"best":{"first-snip":1,"two-for-one":2,"paint-box":6,"daily-2027-02-27":3,"daily-2027-02-28":5}}`;

const tour = [
  "Sound", "Undo", "Start over", "Hint", "Peek at words for the piece", "Grow both", "Spell it", "Grow both",
  "Join Blue to Purple", "How to play", "Close", "Pools", "Tide calendar", "1March", "Previous month", "28February",
  "The tide", "Pools",
];

// This runs in the page, before the game. It's 09:00 on 2027-03-01 there.
function prepare(save) {
  const now = Date.now, shift = new Date(2027, 2, 1, 9) - now();
  Date.now = () => now() + shift;
  localStorage.clear();
  localStorage.setItem("logbook", save);

  // A canvas keeps its own colors, and painting it would take most of the time.
  document.adoptedStyleSheets.push(new CSSStyleSheet());
  document.adoptedStyleSheets[0].insertRule("canvas { display: none }");

  let picture;
  window.look_at = async (png) => {
    const image = await createImageBitmap(new Blob([Uint8Array.from(atob(png), (c) => c.charCodeAt(0))]));
    picture = new OffscreenCanvas(image.width, image.height).getContext("2d", { willReadFrequently: true });
    picture.drawImage(image, 0, 0);
  };

  // How light each pixel of a box is. WCAG's contrast is the ratio of two of these.
  function lights_in({ x, y, width, height }) {
    const { data } = picture.getImageData(...[x, y, width, height].map((n) => n * devicePixelRatio));
    const linear = (n) => (n <= 10 ? n / 3294.6 : ((n / 255 + 0.055) / 1.055) ** 2.4);
    return Array.from({ length: data.length / 4 }, (_, pixel) => {
      const [red, green, blue] = [...data.subarray(pixel * 4, pixel * 4 + 3)].map(linear);
      return 0.2126 * red + 0.7152 * green + 0.0722 * blue + 0.05;
    });
  }

  const contrast = (lights) => lights.reduce((a, b) => Math.max(a, b)) / lights.reduce((a, b) => Math.min(a, b));

  // The words and icons inside an element that are too faint to read.
  window.faint_in = (selector) => {
    const faint = [], walker = document.createTreeWalker(document.querySelector(selector));
    for (let node; (node = walker.nextNode()); ) {
      const is_words = node instanceof Text && node.data.trim() !== "";
      if (!(is_words || node.matches?.("svg, input")) || node.parentElement.closest(".sr-only")) continue;
      const range = new Range();
      range.selectNode(node);
      const box = range.getBoundingClientRect();
      const top = document.elementFromPoint(box.x + box.width / 2, box.y + box.height / 2);
      const is_in_sight = node.parentElement.contains(top) || top?.contains(node) && top.matches("button");
      if (is_in_sight && contrast(lights_in(box)) < 4.5) faint.push(is_words ? node.data : node.parentElement.outerHTML.slice(0, 90));
    }

    return faint;
  };

  // How many of a row's dots have a middle that stands out from what's around them.
  window.dots_in = (row) =>
    [...row.children].filter((dot) => {
      const { x, y, width, height } = dot.getBoundingClientRect();
      const spots = [{ x: x + width / 2, y: y + height / 2 }, { x: x - 1, y: y - 0.5 }];
      return contrast(spots.flatMap((spot) => lights_in({ ...spot, width: 0.5, height: 0.5 }))) >= 3;
    }).length;
}

await with_chromium(async ({ address, send, run }) => {
  // Presses a button, and then takes a picture.
  async function press(name) {
    await run(press_button, name);
    await run((png) => look_at(png), (await send("Page.captureScreenshot", { optimizeForSpeed: true })).data);
  }

  await send("Page.addScriptToEvaluateOnNewDocument", { source: `(${prepare})(${JSON.stringify(save)})` });
  await send("Emulation.setDeviceMetricsOverride", { width: 900, height: 1000, deviceScaleFactor: 2, mobile: false });
  for (const scheme of ["light", "dark"]) {
    const faint = (selector) => run((selector) => faint_in(selector), selector);
    const pearls = (selector) => run((selector) => [...document.querySelectorAll(selector)].map(dots_in), selector);

    const features = { "forced-colors": "active", "prefers-color-scheme": scheme };
    await send("Emulation.setEmulatedMedia", { features: Object.entries(features).map(([name, value]) => ({ name, value })) });
    await send("Page.navigate", { url: address });

    for (const state of ["off", "on"]) {
      await press("Sound");
      expect(`${scheme}, faint with the sound ${state}`, await faint(".app > header"), []);
    }

    await press("Pools");
    expect(`${scheme}, pearls in Pools`, (await pearls(".pools:not(.tides) .pearls")).slice(0, 4), [3, 2, 1, 0]);
    expect(`${scheme}, faint in the open pool's card`, await faint(".pools [aria-current=true]"), []);
    await press("Tide calendar");
    expect(`${scheme}, faint in today`, await faint(".day[aria-current]"), []);
    await press("Previous month");
    expect(`${scheme}, pearls of February 26 to 28`, (await pearls(".ordinary .pearls")).slice(-3), [0, 3, 2]);
    for (const name of ["Close", "Hint", "Spell it", "Grow both", "Join Blue to Purple"]) await press(name);
    expect(`${scheme}, pearls in a win`, await pearls(".victory .pearls"), [3]);

    // Every screen, with each kind of button chosen, unchosen and disabled.
    for (const name of tour) {
      await press(name);
      const screen = await run(() => (document.querySelector("dialog") ? "dialog" : "body"));
      const dots = `${screen} :is(.pearls, .pips)`;
      const said = await run((dots) => [...document.querySelectorAll(dots)]
        .map((row) => parseInt(row.ariaLabel ?? row.nextElementSibling.textContent)), dots);
      expect(`${scheme}, faint after ${name}`, await faint(screen), []);
      expect(`${scheme}, pearls and pips after ${name}`, await pearls(dots), said);
    }
  }
});
