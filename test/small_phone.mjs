#!/usr/bin/env node
// What can be read on a small phone, with the browser's text at its ordinary size and larger.
import { classic, clubOf, inChromium } from "./support/browser.mjs";

// This runs in the page, and gives the words of each of these controls that has any out of sight.
// Text counts as in sight if scrolling can bring it there, as a finger could.
function cutOff(selector) {
  function canBeSeen(text, element) {
    let { left, right } = text.getBoundingClientRect();
    for (let box = element; box !== document.body; box = box.parentElement) {
      const overflow = getComputedStyle(box).overflowX;
      if (overflow === "visible") continue;
      const edge = box.getBoundingClientRect().left + box.clientLeft;
      const scrolls = overflow === "auto" || overflow === "scroll";
      const start = scrolls ? edge - box.scrollLeft : edge;
      if (left < start - 1 || right > start + (scrolls ? box.scrollWidth : box.clientWidth) + 1) return false;
      if (scrolls) [left, right] = [edge, edge + box.clientWidth];
    }

    return left >= -1 && right <= innerWidth + 1;
  }

  function isWhole(control) {
    const walker = document.createTreeWalker(control, NodeFilter.SHOW_TEXT), range = new Range();
    while (walker.nextNode()) {
      const parent = walker.currentNode.parentElement;
      if (!walker.currentNode.data.trim() || !parent.checkVisibility() || parent.closest(".sr-only")) continue;
      range.selectNode(walker.currentNode);
      if (!canBeSeen(range, parent)) return false;
    }

    return true;
  }

  const controls = [...document.querySelectorAll(selector)];
  if (controls.length === 0) throw new Error(`there's no ${selector}`);
  return controls.filter((it) => !isWhole(it)).map((it) => it.textContent);
}

await inChromium(async (tab, expect) => {
  for (const [width, text] of [[320, 16], [360, 20], [390, 20], [360, 24], [320, 24]]) {
    async function expectWhole(selector) {
      for (const words of await tab.run(cutOff, selector)) {
        expect(false, `${width} wide, with text of ${text}: “${words}” is cut off`);
      }
    }

    await tab.setDevice({ width, height: 740, text });
    await tab.open({ club: clubOf(classic, [{}, {}, {}]) });
    const size = await tab.run(() => getComputedStyle(document.documentElement).fontSize);
    expect(size === `${text}px`, `the text is ${size}`);
    await expectWhole("[role=tab], .segmented button");
    for (const words of ["Stud book", "Portrait gallery", "Show ring", "Try the stairs", "Play fetch", "Stand"]) {
      await tab.click(words);
      const chosen = await tab.run(() =>
        [...document.querySelectorAll("[aria-selected=true], [aria-pressed=true]")].map((it) => it.textContent));
      expect(chosen.includes(words), `${width} wide, with text of ${text}: “${words}” can't be pressed`);
    }
  }
});
