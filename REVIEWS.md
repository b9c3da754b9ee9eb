# Reviews

## 2027-01-09, of f19eabd

"The classic standard" is a shorter nose, a level back and legs in proportion. The seed is 1 unless
another is given.

### What I tried

All of this was on the built page, in Chromium.

- 248 drawn centuries, with amendments and outcrosses, read back at every stop and checked by a
  separate script: the order and places against the marks, 49,000 of the vet's figures against their
  two lengths, the plaques against the ring, dams, counts of puppies, farm blood and the count of
  sound dogs. All agreed, and no champion's caliper label was cut off or hid the other.
- 368 runs of the stairs and fetch, 320 to 1280 wide. Each account agreed with the vet's report, and
  each remark was inside the picture.
- A double click on a ride, Enter and Escape pressed over and over, sorting the results, odd and long
  names, links that were cut short, added to or one's own, Back after a link, a full storage, two
  tabs, and a phone in dark mode.

### Bugs

Neither loses any data.

**1. The stud book panics if another tab opens a version of the breed that has no outcross.**
- Input: with the classic standard, outcross to Shep X in 1985 and ride to 2005. In the stud book,
  choose 1987, then Rufus XI, then his sire Shep X. In a second tab, open a link to the same club in
  2005 with no outcross, as a friend would send back who had ridden on from your link of 1985.
  Answer "Open it", and go back to the first tab.
- Right: the first tab shows a pedigree from the breed that's now on record, as it does when the link
  is to 1985. Two tabs and links are both ordinary use, and neither should make the page panic.
- Seen: "Something went wrong", over Shep X's pedigree, though he isn't in this stud book. Choosing
  his sire panics again, and leaves the heading "The pedigree of Tam IX" over Shep X's chart. Choosing
  a club dog in the results puts it right.

**2. On a tablet, the finale draws the dog that you might have got up to 1.7 times too large.**
- Input: found a club on a size to suit the lap, add a merry tail in 1945, and ride to 2025. Open the
  portrait gallery in a window 768 wide. It takes a finale of three portraits, which is one with
  amendments or an outcross but not both, and a window from about 700 to 1000 wide.
- Right: all three at one scale, as they are at 680 and at 1024 wide, and as four portraits are. They
  are hung to be compared, and a dog's size is one of the things that a standard changes. The two
  dogs of 2025 are the same height: 120 and 119 pixels in a window 1280 wide.
- Seen: "What you got" is 100 pixels high, and "Had you never amended" is 149, although its plaque
  gives it the shorter leg (84% of the stair, against 94%). So the merry tail seems to have shrunk the
  breed by a third. At 700 wide they're 88 and 149.

### For the owner to decide

- **The finale gives one name to different dogs.** A dog that you might have got is named as the real
  dog born in its place. In bug 2's club, two portraits are both "Crumpet XVII, 2025", with muzzles
  of 13% and 36% of the skull. Of 243 drawn finales with such a dog, 109 had one name over two
  different plaques. In the ticket's case 4, "Nutmeg XVII, 2025" has five troubles in the finale, and
  none in the ring. The case uses that name, so it may be wanted, but it can read as a breach of "one
  dog's proportion is given as the same figure wherever it appears".
- **Three limits in README.md lose a player's work without a word.** You've chosen to keep them, and
  each is as described. An amendment that's carried in a second tab while the first tab's doors are
  closing is shown, and then dropped. Of two saves 5 ms apart one is lost, and at 20 ms neither is.
  A record with a phrase that this version doesn't know is replaced by a link, with no question.
- **Two more limits can puzzle a player, and are also as described.** With a noble muzzle, an imposing
  presence and a low stance that's reworded to legs in proportion in 1985, all 24 dogs get 0.0 for it
  in 2005 and 2025. With seed 28 and the classic standard, Dot IV of 1945 is sound with a back 3.205
  times her leg. I didn't try a killed browser, or a page from before there were outcrosses.
