# Reviews

## 2027-01-09, of f19eabd

"The classic standard" is a shorter nose, a level back and legs in proportion. The seed is 1 unless
another is given.

### What I tried

All of this was on the built page, in Chromium.

- 248 drawn centuries, with amendments and outcrosses, read back at every stop and checked by a
  separate script: the order and places against the marks, 49,000 of the vet's figures against their
  two lengths, the plaques against the ring, dams, counts of puppies, farm blood and the count of
  sound dogs. All agreed, and no champion's caliper label was cut off or hid the other.
- 368 runs of the stairs and fetch, 320 to 1280 wide. Each account agreed with the vet's report, and
  each remark was inside the picture.
- A double click on a ride, Enter and Escape pressed over and over, sorting the results, odd and long
  names, links that were cut short, added to or one's own, Back after a link, a full storage, two
  tabs, and a phone in dark mode.

### Bugs

Neither loses any data.

**1. The stud book panics if another tab opens a version of the breed that has no outcross.**
- Input: with the classic standard, outcross to Shep X in 1985 and ride to 2005. In the stud book,
  choose 1987, then Rufus XI, then his sire Shep X. In a second tab, open a link to the same club in
  2005 with no outcross, as a friend would send back who had ridden on from your link of 1985.
  Answer "Open it", and go back to the first tab.
- Right: the first tab shows a pedigree from the breed that's now on record, as it does when the link
  is to 1985. Two tabs and links are both ordinary use, and neither should make the page panic.
- Seen: "Something went wrong", over Shep X's pedigree, though he isn't in this stud book. Choosing
  his sire panics again, and leaves the heading "The pedigree of Tam IX" over Shep X's chart. Choosing
  a club dog in the results puts it right.

**2. On a tablet, the finale draws the dog that you might have got up to 1.7 times too large.**
- Input: found a club on a size to suit the lap, add a merry tail in 1945, and ride to 2025. Open the
  portrait gallery in a window 768 wide. It takes a finale of three portraits, which is one with
  amendments or an outcross but not both, and a window from about 700 to 1000 wide.
- Right: all three at one scale, as they are at 680 and at 1024 wide, and as four portraits are. They
  are hung to be compared, and a dog's size is one of the things that a standard changes. The two
  dogs of 2025 are the same height: 120 and 119 pixels in a window 1280 wide.
- Seen: "What you got" is 100 pixels high, and "Had you never amended" is 149, although its plaque
  gives it the shorter leg (84% of the stair, against 94%). So the merry tail seems to have shrunk the
  breed by a third. At 700 wide they're 88 and 149.

### For the owner to decide

- **The finale gives one name to different dogs.** A dog that you might have got is named as the real
  dog born in its place. In bug 2's club, two portraits are both "Crumpet XVII, 2025", with muzzles
  of 13% and 36% of the skull. Of 243 drawn finales with such a dog, 109 had one name over two
  different plaques. In the ticket's case 4, "Nutmeg XVII, 2025" has five troubles in the finale, and
  none in the ring. The case uses that name, so it may be wanted, but it can read as a breach of "one
  dog's proportion is given as the same figure wherever it appears".
- **Three limits in README.md lose a player's work without a word.** You've chosen to keep them, and
  each is as described. An amendment that's carried in a second tab while the first tab's doors are
  closing is shown, and then dropped. Of two saves 5 ms apart one is lost, and at 20 ms neither is.
  A record with a phrase that this version doesn't know is replaced by a link, with no question.
- **Two more limits can puzzle a player, and are also as described.** With a noble muzzle, an imposing
  presence and a low stance that's reworded to legs in proportion in 1985, all 24 dogs get 0.0 for it
  in 2005 and 2025. With seed 28 and the classic standard, Dot IV of 1945 is sound with a back 3.205
  times her leg. I didn't try a killed browser, or a page from before there were outcrosses.

## 2027-01-09, of 3d1bffa

A second look at the same code, where the review above didn't look. Its two bugs haven't been fixed.

### What I tried

All of this was on the built page, in Chromium, with phones and contrast themes emulated.

- 80 drawn centuries, half at 390 wide and half at 1280, checked by a separate script: 5,466
  pedigrees against the shows' results, some through the farm to 1925, and 4,066 counts of founders;
  4,114 of the vet's findings against their calipers, for dogs from first to last; 1,170 portraits
  against their frames; and 268 charts against the plaques and the player's decisions. All agreed,
  and nothing was cut off.
- Storage that's blocked or cleared, Back to a page that another tab has overtaken, a frozen tab, a
  reload in the middle of a ride, a killed browser, and a page from before outcrosses.
- Double clicks and double taps that close a dialog or return to the present. None started a ride,
  even where the second half fell on "Ride up".
- A century by keyboard alone, a name typed through an input method, a phone on its side, larger
  text, reduced motion, contrast themes, and a processor slowed six times.

### Bugs

Both are in how the page looks. I found no wrong answer, panic or new way to lose data.

**1. In a high-contrast theme, the charts can hardly be seen, and the pedigree loses its shading.**
- Input: turn on a dark contrast theme, or emulate `forced-colors: active` with a dark color scheme.
  With the classic standard, reword a shorter nose to room to breathe in 1985, and ride to 2005. Look
  at the ring, the stud book and the foot of the gallery.
- Right: the lines, the shading and the names can be seen, since the page's own words tell the player
  to read them, and people choose these themes because they need the contrast.
- Seen: each chart's line is dark green on black, at a contrast of 1.5 to 1, and its "shaded side" is
  all but black. In a light theme as well as a dark one:
  - the stud book says "A dog that appears more than once is shaded", and none is, though Olive XIII
    appears four times in Clover XIV's pedigree;
  - the elevator's doors are clear, so the passing champions are drawn on top of the dog of 2005.

  In the light one, the chosen dog's name also vanishes from the lineup.

**2. On a small phone, or with larger text, the rooms' tabs are cut off.**
- Input: open any club in a window 320 wide. Or set the browser's text size to 20 pixels, in a window
  360 or 390 wide.
- Right: "Show ring", "Stud book" and "Portrait gallery" can each be read, if need be by scrolling.
  They're the only way between the rooms.
- Seen: "how ring" and "Portrait galler" at 320 wide, and "ow ring" at 360 with the larger text. The
  row scrolls to the right, but nothing brings back the start of "Show ring". With text of 24 pixels
  at 360 wide, little but "ring" is left, and "Play fetch" is cut to "Play". They can still be pressed.

### For the owner to decide

- **"Longer" and "shorter" mean for the dog's size, and nothing says so.** The vet's centimeters and
  the portraits are true lengths, so they can contradict the words beside them.
  - With a long, easy stride and a size to suit the lap, "Since 1965" says "Longer legs", while the
    champion's leg has gone from 32.9 cm to 25.5 cm.
  - With a level back and a size to suit the lap, Hector X's plaque of 1985 begins "Much longer back".
    His body is painted a quarter shorter than that of 1925, under "All are painted to the same scale".
  - With a proud carriage alone, the judges say "Pride is the distance from the collar to the chin".
    In 1965, Philippa VII is 5th with a neck of 39.8 cm, and Nell VII is 16th with one of 41.8 cm.
- **The limit on ties bites hardest with one clause.** With a shorter nose alone, 23 of the 24 dogs
  share first place in 1965, and all 24 do in 1985. So from then on birth order picks the champion,
  under the words "Shorter than what? Than the dog beside it, every year, forever."
- **Withdrawing an amendment by keyboard sends the focus to the top of the ring.** With the classic
  standard in 1985, it's 33 presses of Tab back to "Amend a clause".
- **A killed browser loses a ride without a word,** as README.md says. A ride was lost when the
  browser was killed 10 seconds after it, and kept at 70 seconds. The club came back at the stop before.
- **The limit on a page from before outcrosses may be milder than README.md says.** I built 99bd5b4
  with today's Stet, and left it open while today's page outcrossed and rode on. The old tab showed
  the wrong dogs, but when it rode on it said "Your changes couldn't be saved on this device", and the
  outcross stayed on record. A page that was built at the time may not do that.
