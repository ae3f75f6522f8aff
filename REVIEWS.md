# Reviews

## 2027-01-08, at 6fbc918
Two bugs were found, and neither is in stopping a tip.

### What was tried
- **The stopper brush,** on the page: every tip of "A net" in turn, at 0:14 and at 0:25, a lone starter, a second tap, a canceled touch, and a mouse and a finger while Space was held. Each tap on a tip stopped just that one, and in the nets the chart stayed as it was.
- **Trials,** on the page: case 8's, started with a brush held and interrupted by the lens, a pause, a hidden tab, a resize and a lost GPU, gave the ticket's figures. Also tools held as a trial ends, 17 odd ways to type a number, and 250 random steps.
- **Results,** on the page: deleting a chosen row, a chosen row falling off the end, a double click on Delete, a full store with one tab and two, and stored text that's cut short.
- **The world,** without the page: nine trials of 1 to 1,500 beads, each then dipped, 321 slashes across fibers on the rod, and ten rounds of the demonstration. No bead was left outside the liquid, and no slash missed.
- **Pictures** at 1280 by 720, 820 by 1180 and 360 by 740. No real GPU, and no browser but Chromium, was tried.

### Bugs
**1. Scissors that are held as the bath pauses cut chains that they never touched, and miss those that they cross.**
- *Input:* At 1280 by 720, choose Snip, set Seconds to 10, leave the other settings, and start the trial. At 0:09, press just outside the tank's left wall, halfway down, and hold. Once the trial has ended and paused the bath, drag up, over the top of the tank and down outside its right wall. Let go halfway down.
- *Right answer:* Nothing is cut, so the bath still has 7 molecules and 14 active tips. The blade never entered the liquid, and README.md says that the scissors cut a bond under their blade. The same drag cuts nothing in a bath that's running.
- *What it did:* On the release it cut four bonds, along a straight line across the middle of the tank. The bath, still paused, had 11 molecules, 22 tips and an average of 23.7, under "Trial 1 is recorded", whose row says 7 and 37.3. There's no undo. Pausing by the button while the scissors are held does the same.
- *The other way round:* With the same start, a drag across the middle of the tank and back passed through those chains twice, and cut nothing.

**2. After one failed save, two tabs give the same number to different results, and one of them stops storing its results.**
- *Input:* Open two tabs, A and B, and run 5-second trials with no starters. In A, run one with 11 plain beads. Fill the browser's storage, run one with 12 in A, and free the storage. Then run one with 21 in B, and one with 13 in A.
- *Right answer:* Each result has its own number, and the last one is stored, since there's room for it. README.md says that a number is never used again and that tabs share the table. With one tab, the next change after there's room stores every row.
- *What it did:* Trial 2 was the 12 beads in A and the 21 beads in B, and neither tab showed the other's new rows. A didn't store its trial 3, and went on saying that the browser can't store results. After a reload, both of A's new results were gone.

### For the owner to decide
- **A tapped brancher that holds two hands doesn't become a stopper.** This is README.md's open question, and a class will meet it. In ten baths of "A net", such beads were 11% of the active tips at 0:04, and 21% at 0:45. On the page at 0:25, 5 of 31 taps left a bead that the lens calls "a brancher", though the hint says "Tap a glowing tip to make it a stopper". Each did stop growing.
- **Stored results that can't be read vanish with no warning.** With the text of three results cut short by hand, the page said "No results yet", and numbered the next trial 1. The old text is kept in the browser, but the page doesn't say so. I found no way for the page itself to damage it.
- **A result that couldn't be stored gives up its number at a reload.** With a full store, trial 2 was lost at a reload, as the page had warned. The next trial was then also called 2, so a pupil's notes could name two different trials alike.
