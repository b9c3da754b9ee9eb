#!/usr/bin/env node
// What can be seen in a dark contrast theme and in a light one, by WCAG's least contrasts: 4.5 for
// words, and 3 for marks.
import { classic, clubOf, inChromium } from "./support/browser.mjs";
import { marks, outlines, states, words } from "./support/pixels.mjs";

const amendment = { reword: ["shorter_nose", "easy_breath"] };

// This club is in 2005, with Clover XIV in the ring and five charts in the gallery.
const amendedIn1985 = clubOf(classic, [{}, {}, {}, { amendment }]);

// These dogs are the darkest that there can be, and they have troubles and farm blood.
const crossbred =
  clubOf(["rich_color", "shorter_nose"], [{}, {}, {}, {}, { amendment, outcross: 2 }]);

// A shade has to cover a good part of its box, and not just the edge.
const broadly = (it) => it.broadly;

await inChromium(async (tab, expect) => {
  let theme;

  function expectAll(found, least, measure = (it) => it.most) {
    for (const it of found) {
      const contrast = measure(it);
      expect(contrast >= least, `${theme}: ${it.name} has a contrast of ${contrast.toFixed(1)}`);
    }
  }

  // Every word can be read, whatever's chosen stands out, and so does each of these marks.
  async function expectPlain(within, ...selectors) {
    expectAll(await words(tab, within), 4.5);
    for (const attribute of ["aria-pressed", "aria-selected", "aria-current"]) {
      const chosen = `${within} [${attribute}=true]`;
      if (await tab.run((it) => document.querySelector(it) === null, chosen)) continue;
      expectAll(await states(tab, chosen, attribute, "false"), 3, broadly);
    }

    for (const selector of selectors) expectAll(await marks(tab, selector), 3);
  }

  // A theme leaves a chosen control's colors to the page, and those include its ring of focus.
  async function expectFocusPlain() {
    for (const control of [".floor-buttons [aria-current=true]", "[aria-selected=true]"]) {
      await tab.run((it) => document.querySelector(it).focus({ focusVisible: true }), control);
      expectAll(await outlines(tab, control), 3);
    }
  }

  // This is for dark dogs, since a pale one on its own paper is only seen by its outline.
  async function expectDogsPlain(selector) {
    expectAll(await marks(tab, `${selector} .dog`), 3, broadly);
  }

  async function expectChosenNamesPlain() {
    const chosen = await words(tab, "[aria-selected=true], .lineup [aria-pressed=true] .name");
    expect(chosen.map((it) => it.name).join() === "Show ring,Clover XIV", "wrong words chosen");
    expectAll(chosen, 4.5);
  }

  async function expectRepeatedDogsShaded() {
    await tab.click("Stud book");
    const sitters = await states(tab, ".pedigree button", "class", "plain");
    const shaded = sitters.filter((it) => broadly(it) >= 3).map((it) => it.name);
    const olives = shaded.filter((name) => name === "Olive XIII").length;
    expect(olives === 4, `${theme}: Olive XIII is shaded ${olives} times`);
    expect(!shaded.includes("Dudley XIII"), `${theme}: Dudley XIII is shaded`);
  }

  async function expectChartsPlain() {
    await tab.click("Portrait gallery");
    expectAll(await words(tab, ".trend svg"), 4.5);
    expectAll(await marks(tab, ".trend .course"), 3);
    expectAll(await marks(tab, ".trend .amended"), 3);
    const unsound = await marks(tab, ".trend .unsound");
    expect(unsound.length === 5, "there aren't five charts");
    expectAll(unsound, 3);
    expectAll(unsound, 1.5, broadly);
  }

  // The page's clock stops when the doors have shut, and the ride with it.
  async function expectDoorsToHideTheFloor() {
    await tab.click("Show ring");
    await tab.run(() => {
      const start = window.setTimeout;
      window.setTimeout = (work, time) =>
        start(() => document.querySelector(".doors-shut") || work(), time);
    });
    await tab.click("Ride up to 2025");
    await tab.waitFor(".doors-shut");
    const [floor] = await marks(tab, ".landing");
    expect(floor.most < 1.01, `${theme}: the floor can be seen through the doors`);
    await expectPlain(".elevator");
  }

  async function visitEveryScreen() {
    await tab.open({});
    await tab.click("a level back");
    await expectPlain("main");

    await tab.open({ club: amendedIn1985, proposal: { add: "merry_tail" }, outcross: 2 });
    await expectPlain("main", ".shift .arrow", ".caliper", ".finding svg");
    await expectFocusPlain();
    await tab.click("Amend instead");
    await tab.click("a rich color");
    await expectPlain("dialog");
    await tab.click("Cancel");
    await tab.click("Change the sire");
    await expectPlain("dialog");
    expectAll(await states(tab, ".candidate.chosen", "class", "candidate"), 3);
    await tab.click("Cancel");
    await tab.click("New breed");
    await expectPlain("dialog");

    await tab.open({ club: crossbred });
    await expectPlain("main");
    await expectDogsPlain(".lineup li:nth-child(-n + 8)");
    await tab.click("Try the stairs");
    await expectPlain(".commentary");
    await tab.click("Stud book");
    await expectPlain("main");
    await expectDogsPlain(".pedigree");
    await tab.click("Portrait gallery");
    await expectPlain("main", ".outcrossed", ".cured svg");
    await expectDogsPlain(".painting.era-5");
  }

  for (theme of ["dark", "light"]) {
    // The window is tall enough for the whole of any room.
    await tab.setDevice({ width: 1280, height: 2800, theme });
    await tab.open({ club: amendedIn1985 });
    await expectChosenNamesPlain();
    await expectRepeatedDogsShaded();
    await expectChartsPlain();
    await expectDoorsToHideTheFloor();
    await visitEveryScreen();
  }
});
