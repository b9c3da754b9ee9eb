// Whether something can be seen, going by the pixels on the screen.
import { inflateSync } from "node:zlib";

const linear = Array.from({ length: 256 }, (_, level) =>
  level <= 10 ? level / 255 / 12.92 : ((level / 255 + 0.055) / 1.055) ** 2.4);

// Returns the luminance at a point of the window. Chromium's quick PNGs are all filtered alike.
async function picture(tab) {
  await tab.settle();
  const { data } = await tab.send("Page.captureScreenshot", { optimizeForSpeed: true });
  const png = Buffer.from(data, "base64"), chunks = [];
  for (let at = 8; at < png.length; at += 12 + png.readUInt32BE(at)) {
    const body = png.subarray(at + 8, at + 8 + png.readUInt32BE(at));
    if (png.toString("latin1", at + 4, at + 8) === "IDAT") chunks.push(body);
  }

  const bytes = inflateSync(Buffer.concat(chunks));
  const channels = png[25] === 6 ? 4 : 3, stride = 1 + png.readUInt32BE(16) * channels;
  for (let row = 0; row < bytes.length; row += stride) {
    if (bytes[row] !== 2) throw new Error(`PNG filter ${bytes[row]} isn't supported`);
    for (let at = row + 1; row > 0 && at < row + stride; at++) bytes[at] += bytes[at - stride];
  }

  return (x, y) => {
    const at = y * stride + 1 + x * channels;
    const [red, green, blue] = [linear[bytes[at]], linear[bytes[at + 1]], linear[bytes[at + 2]]];
    return 0.2126 * red + 0.7152 * green + 0.0722 * blue;
  };
}

function ratio(one, other) { return (Math.max(one, other) + 0.05) / (Math.min(one, other) + 0.05); }

// What `measure` gives for each pixel of a box, least first.
function sample({ left, top, right, bottom }, measure) {
  const values = [];
  for (let y = Math.floor(top); y < bottom; y++) {
    for (let x = Math.floor(left); x < right; x++) values.push(measure(x, y));
  }

  return Float32Array.from(values).sort();
}

// How much `change` alters each box: its most altered pixel, and the least of the most altered
// quarter. `change` runs in the page, and is called a second time to undo itself.
async function contrasts(tab, boxes, change, ...args) {
  const before = await picture(tab);
  await tab.run(change, ...args);
  const after = await picture(tab);
  await tab.run(change, ...args);
  return boxes.map((box) => {
    const ratios = sample(box, (x, y) => ratio(before(x, y), after(x, y)));
    const broadly = ratios[Math.floor(0.75 * ratios.length)];
    return { name: box.name, most: ratios.at(-1), broadly };
  });
}

function toggleStyle(rules) {
  if (document.adoptedStyleSheets.pop()) return;
  document.adoptedStyleSheets.push(new CSSStyleSheet());
  document.adoptedStyleSheets[0].replaceSync(rules);
}

async function boxesOf(tab, selector) {
  const boxes = await tab.run((selector) => [...document.querySelectorAll(selector)].map((it) => {
    const name = it.querySelector(".name")?.textContent ?? selector;
    const { left, top, right, bottom } = it.getBoundingClientRect();

    // An upright line's box has no width.
    return { name, left, top, right: Math.max(right, left + 1), bottom };
  }), selector);
  if (boxes.length === 0) throw new Error(`there's no ${selector}`);
  return boxes;
}

// Each line of text that's showing inside these elements.
export async function words(tab, selector) {
  const lines = await tab.run((selector) => {
    const found = [], range = new Range();
    const walker = document.createTreeWalker(document.body, NodeFilter.SHOW_TEXT);
    while (walker.nextNode()) {
      const [name, parent] = [walker.currentNode.data.trim(), walker.currentNode.parentElement];
      if (!/\w/.test(name) || !parent.closest(selector) || parent.closest(".sr-only")) continue;
      range.selectNode(walker.currentNode);
      for (const box of range.getClientRects()) {
        const hit = document.elementFromPoint(box.x + box.width / 2, box.y + box.height / 2);
        if (parent.contains(hit) && box.width > 5) found.push({ name, ...box.toJSON() });
      }
    }

    return found;
  }, selector);
  if (lines.length === 0) throw new Error(`there are no words in ${selector}`);

  // A theme won't let text be made clear. So this looks along the middle of the line, where there's
  // nothing but the letters and what's behind them.
  const luminance = await picture(tab);
  return lines.map(({ name, left, right, top, bottom, height }) => {
    const inset = height / 4;
    const middle = { left: left + 1, right: right - 1, top: top + inset, bottom: bottom - inset };
    const pixels = sample(middle, luminance);
    return { name, most: ratio(pixels[0], pixels.at(-1)) };
  });
}

// Each of these elements, against what's behind it.
export async function marks(tab, selector) {
  const boxes = await boxesOf(tab, selector);
  return contrasts(tab, boxes, toggleStyle, `${selector} { opacity: 0 !important }`);
}

// The outline of each of these elements, likewise.
export async function outlines(tab, selector) {
  const boxes = (await boxesOf(tab, selector)).map((it) => ({ ...it, top: it.top - 6 }));
  return contrasts(tab, boxes, toggleStyle, `${selector} { outline: none !important }`);
}

// Each of these elements, against the way that it would look with a plain value for an attribute.
export async function states(tab, selector, attribute, plainValue) {
  return contrasts(tab, await boxesOf(tab, selector), (selector, attribute, plainValue) => {
    if (window.altered) {
      for (const [element, value] of window.altered) element.setAttribute(attribute, value);
      window.altered = null;
      return;
    }

    const elements = [...document.querySelectorAll(selector)];
    window.altered = elements.map((element) => [element, element.getAttribute(attribute)]);
    for (const element of elements) element.setAttribute(attribute, plainValue);
  }, selector, attribute, plainValue);
}
