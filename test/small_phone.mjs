#!/usr/bin/env node
// What can be read on a small phone, with the browser's text at its ordinary size and larger.
import { classic, clubOf, inChromium } from "./support/browser.mjs";

// This runs in the page, and gives the words of each of these controls that has any out of sight.
// Text counts as in sight if scrolling can bring it there, as a finger could.
function cutOff(selector) {
  function canBeSeen(text, element) {
    let { left, right } = text.getBoundingClientRect();
    for (let box = element; box !== document.body; box = box.parentElement) {
      const overflow = getComputedStyle(box).overflowX;
      if (overflow === "visible") continue;
      const edge = box.getBoundingClientRect().left + box.clientLeft;
      const scrolls = overflow === "auto" || overflow === "scroll";
      const start = scrolls ? edge - box.scrollLeft : edge;
      const end = start + (scrolls ? box.scrollWidth : box.clientWidth);
      if (left < start - 1 || right > end + 1) return false;
      if (scrolls) [left, right] = [edge, edge + box.clientWidth];
    }

    return left >= -1 && right <= innerWidth + 1;
  }

  function isWhole(control) {
    const walker = document.createTreeWalker(control, NodeFilter.SHOW_TEXT), range = new Range();
    while (walker.nextNode()) {
      const { data, parentElement: parent } = walker.currentNode;
      if (!data.trim() || !parent.checkVisibility() || parent.closest(".sr-only")) continue;
      range.selectNode(walker.currentNode);
      if (!canBeSeen(range, parent)) return false;
    }

    return true;
  }

  const controls = [...document.querySelectorAll(selector)];
  if (controls.length === 0) throw new Error(`there's no ${selector}`);
  return controls.filter((it) => !isWhole(it)).map((it) => it.textContent);
}

const courses = ["Try the stairs", "Play fetch", "Stand"];
const rooms = ["Stud book", "Portrait gallery", "Show ring"];

// The lineup shortens a long name on purpose, and the ring gives it in full.
const controls = "button:not(.lineup *), [role=tab]";

await inChromium(async (tab, expect) => {
  for (const width of [320, 360, 390, 620]) {
    for (const text of [16, 20, 24]) {
      const device = `${width} wide, with text of ${text}`;

      async function expectWhole() {
        for (const words of await tab.run(cutOff, controls)) {
          expect(false, `${device}: “${words}” is cut off`);
        }
      }

      await tab.setDevice({ width, height: 740, text });
      await tab.open({});
      const size = await tab.run(() => getComputedStyle(document.documentElement).fontSize);
      expect(size === `${text}px`, `${device}: the text is ${size}`);
      await expectWhole();

      await tab.open({ club: clubOf(classic, [{}, {}, {}]) });
      for (const words of ["Amend a clause", "Outcross", "New breed"]) {
        await tab.click(words);
        await expectWhole();
        await tab.click("Cancel");
      }

      for (const words of [...courses, ...rooms]) {
        await tab.click(words);
        await expectWhole();
        const chosen = await tab.run(() =>
          [...document.querySelectorAll("[aria-selected=true], [aria-pressed=true]")]
            .map((it) => it.textContent));
        expect(chosen.includes(words), `${device}: “${words}” can't be pressed`);
      }
    }
  }
});
