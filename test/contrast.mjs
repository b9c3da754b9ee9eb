#!/usr/bin/env node
// What can be seen in a dark contrast theme and in a light one, by WCAG's least contrasts: 4.5 for
// words, and 3 for marks.
import { classic, clubOf, inChromium } from "./support/browser.mjs";
import { marks, states, words } from "./support/pixels.mjs";

const repented = clubOf(classic, [{}, {}, {}, { amendment: { reword: ["shorter_nose", "easy_breath"] } }]);

await inChromium(async (tab, expect) => {
  for (const theme of ["dark", "light"]) {
    function expectAll(found, least, measure = (it) => it.most) {
      for (const it of found) {
        expect(measure(it) >= least, `${theme}: ${it.name} has a contrast of ${measure(it).toFixed(1)}`);
      }
    }

    // A shade has to cover a good part of its box, and not just the edge.
    const broadly = (it) => it.over(0.25);

    // The window is tall enough for the whole of any room.
    await tab.setDevice({ width: 1280, height: 2800, theme });
    await tab.open({ club: repented });
    const chosen = await words(tab, "[aria-selected=true], .lineup [aria-pressed=true] .name");
    expect(chosen.map((it) => it.name).join() === "Show ring,Clover XIV", "the wrong words were found");
    expectAll(chosen, 4.5);

    await tab.click("Stud book");
    const sitters = await states(tab, ".pedigree button", "class", "plain");
    const shaded = sitters.filter((it) => broadly(it) >= 3).map((it) => it.name);
    const olives = shaded.filter((name) => name === "Olive XIII").length;
    expect(olives === 4, `${theme}: Olive XIII is shaded ${olives} times`);
    expect(!shaded.includes("Dudley XIII"), `${theme}: Dudley XIII is shaded`);

    await tab.click("Portrait gallery");
    expectAll(await words(tab, ".trend svg"), 4.5);
    expectAll(await marks(tab, ".trend .course"), 3);
    expectAll(await marks(tab, ".trend .amended"), 3);
    const unsound = await marks(tab, ".trend .unsound");
    expect(unsound.length === 5, "there aren't five charts");
    expectAll(unsound, 3);
    expectAll(unsound, 1.5, broadly);

    // The page's clock stops when the doors have shut, and the ride with it.
    await tab.click("Show ring");
    await tab.run(() => {
      const start = window.setTimeout;
      window.setTimeout = (work, time) => start(() => document.querySelector(".doors-shut") || work(), time);
    });
    await tab.click("Ride up to 2025");
    await tab.waitFor(".doors-shut");
    const [floor] = await marks(tab, ".landing");
    expect(floor.most < 1.01, `${theme}: the floor can be seen through the doors`);
  }
});
