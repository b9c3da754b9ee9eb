// Whether something can be seen, which is judged by how the picture changes when it's taken away.
import { inflateSync } from "node:zlib";

const linear = Array.from({ length: 256 }, (_, level) =>
  level <= 10 ? level / 255 / 12.92 : ((level / 255 + 0.055) / 1.055) ** 2.4);

// Returns the luminance at a point of the window. Chromium's quick PNGs are all filtered alike.
async function picture(tab) {
  await tab.settle();
  const { data } = await tab.send("Page.captureScreenshot", { optimizeForSpeed: true });
  const png = Buffer.from(data, "base64"), chunks = [];
  for (let at = 8; at < png.length; at += 12 + png.readUInt32BE(at)) {
    const body = png.subarray(at + 8, at + 8 + png.readUInt32BE(at));
    if (png.toString("latin1", at + 4, at + 8) === "IDAT") chunks.push(body);
  }

  const bytes = inflateSync(Buffer.concat(chunks));
  const channels = png[25] === 6 ? 4 : 3, stride = 1 + png.readUInt32BE(16) * channels;
  for (let row = 0; row < bytes.length; row += stride) {
    if (bytes[row] !== 2) throw new Error(`PNG filter ${bytes[row]} isn't supported`);
    for (let at = row + 1; row > 0 && at < row + stride; at++) bytes[at] += bytes[at - stride];
  }

  return (x, y) => {
    const at = y * stride + 1 + x * channels;
    return 0.2126 * linear[bytes[at]] + 0.7152 * linear[bytes[at + 1]] + 0.0722 * linear[bytes[at + 2]];
  };
}

// Gives each box the contrasts, least first, between its pixels before and after `change`. That
// runs in the page, and is called a second time to undo itself.
async function contrasts(tab, boxes, change, ...args) {
  const before = await picture(tab);
  await tab.run(change, ...args);
  const after = await picture(tab);
  await tab.run(change, ...args);
  return boxes.map(({ name, left, top, right, bottom }) => {
    const ratios = [];
    for (let y = Math.floor(top); y < bottom; y++) {
      for (let x = Math.floor(left); x < right; x++) {
        const [one, other] = [before(x, y) + 0.05, after(x, y) + 0.05];
        ratios.push(Math.max(one / other, other / one));
      }
    }

    const sorted = Float32Array.from(ratios).sort();
    return { name, most: sorted.at(-1), over: (share) => sorted[Math.floor(sorted.length * (1 - share))] };
  });
}

function toggleStyle(rules) {
  if (document.adoptedStyleSheets.pop()) return;
  document.adoptedStyleSheets.push(new CSSStyleSheet());
  document.adoptedStyleSheets[0].replaceSync(rules);
}

async function boxesOf(tab, selector) {
  const boxes = await tab.run((selector) => [...document.querySelectorAll(selector)]
    .map((it) => ({ name: it.querySelector(".name")?.textContent ?? selector, ...it.getBoundingClientRect().toJSON() }))
    .map((it) => ({ ...it, right: Math.max(it.right, it.left + 1) })), selector);
  if (boxes.length === 0) throw new Error(`there's no ${selector}`);
  return boxes;
}

// Each line of text that's showing inside these elements.
export async function words(tab, selector) {
  const lines = await tab.run((selector) => {
    const found = [], range = new Range();
    const walker = document.createTreeWalker(document.body, NodeFilter.SHOW_TEXT);
    while (walker.nextNode()) {
      const [name, parent] = [walker.currentNode.data.trim(), walker.currentNode.parentElement];
      if (!/\w/.test(name) || !parent.closest(selector) || parent.closest(".sr-only")) continue;
      range.selectNode(walker.currentNode);
      for (const box of range.getClientRects()) {
        const hit = document.elementFromPoint(box.x + box.width / 2, box.y + box.height / 2);
        if (parent.contains(hit) && box.width > 5) found.push({ name, ...box.toJSON() });
      }
    }

    return found;
  }, selector);
  if (lines.length === 0) throw new Error(`there are no words in ${selector}`);
  return contrasts(tab, lines, toggleStyle,
    "* { -webkit-text-fill-color: transparent !important } text { fill: none !important }");
}

// Each of these elements, against what's behind it.
export async function marks(tab, selector) {
  return contrasts(tab, await boxesOf(tab, selector), toggleStyle, `${selector} { opacity: 0 !important }`);
}

// Each of these elements, against the way that it would look without this attribute.
export async function states(tab, selector, attribute, plainValue) {
  return contrasts(tab, await boxesOf(tab, selector), (selector, attribute, plainValue) => {
    const restore = window.restore;
    if (restore) return void (restore(), window.restore = null);
    const values = [...document.querySelectorAll(selector)].map((it) => [it, it.getAttribute(attribute)]);
    for (const [element] of values) element.setAttribute(attribute, plainValue);
    window.restore = () => values.forEach(([element, value]) => element.setAttribute(attribute, value));
  }, selector, attribute, plainValue);
}
