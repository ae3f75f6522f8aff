# Reviews
Each review describes the commit that it names. The four bugs below have since been fixed, and README.md has today's rules.

## 2027-01-08, at 6fbc918
Two bugs were found, and neither is in stopping a tip.

### What was tried
- **The stopper brush,** on the page: every tip of "A net" in turn, at 0:14 and at 0:25, a lone starter, a second tap, a canceled touch, and a mouse and a finger while Space was held. Each tap on a tip stopped just that one, and in the nets the chart stayed as it was.
- **Trials,** on the page: case 8's, started with a brush held and interrupted by the lens, a pause, a hidden tab, a resize and a lost GPU, gave the ticket's figures. Also tools held as a trial ends, 17 odd ways to type a number, and 250 random steps.
- **Results,** on the page: deleting a chosen row, a chosen row falling off the end, a double click on Delete, a full store with one tab and two, and stored text that's cut short.
- **The world,** without the page: nine trials of 1 to 1,500 beads, each then dipped, 321 slashes across fibers on the rod, and ten rounds of the demonstration. No bead was left outside the liquid, and no slash missed.
- **Pictures** at 1280 by 720, 820 by 1180 and 360 by 740. No real GPU, and no browser but Chromium, was tried.

### Bugs
**1. Scissors that are held as the bath pauses cut chains that they never touched, and miss those that they cross.**
- *Input:* At 1280 by 720, choose Snip, set Seconds to 10, leave the other settings, and start the trial. At 0:09, press just outside the tank's left wall, halfway down, and hold. Once the trial has ended and paused the bath, drag up, over the top of the tank and down outside its right wall. Let go halfway down.
- *Right answer:* Nothing is cut, so the bath still has 7 molecules and 14 active tips. The blade never entered the liquid, and README.md says that the scissors cut a bond under their blade. The same drag cuts nothing in a bath that's running.
- *What it did:* On the release it cut four bonds, along a straight line across the middle of the tank. The bath, still paused, had 11 molecules, 22 tips and an average of 23.7, under "Trial 1 is recorded", whose row says 7 and 37.3. There's no undo. Pausing by the button while the scissors are held does the same.
- *The other way round:* With the same start, a drag across the middle of the tank and back passed through those chains twice, and cut nothing.

**2. After one failed save, two tabs give the same number to different results, and one of them stops storing its results.**
- *Input:* Open two tabs, A and B, and run 5-second trials with no starters. In A, run one with 11 plain beads. Fill the browser's storage, run one with 12 in A, and free the storage. Then run one with 21 in B, and one with 13 in A.
- *Right answer:* Each result has its own number, and the last one is stored, since there's room for it. README.md says that a number is never used again and that tabs share the table. With one tab, the next change after there's room stores every row.
- *What it did:* Trial 2 was the 12 beads in A and the 21 beads in B, and neither tab showed the other's new rows. A didn't store its trial 3, and went on saying that the browser can't store results. After a reload, both of A's new results were gone.

### For the owner to decide
- **A tapped brancher that holds two hands doesn't become a stopper.** This is README.md's open question, and a class will meet it. In ten baths of "A net", such beads were 11% of the active tips at 0:04, and 21% at 0:45. On the page at 0:25, 5 of 31 taps left a bead that the lens calls "a brancher", though the hint says "Tap a glowing tip to make it a stopper". Each did stop growing.
- **Stored results that can't be read vanish with no warning.** With the text of three results cut short by hand, the page said "No results yet", and numbered the next trial 1. The old text is kept in the browser, but the page doesn't say so. I found no way for the page itself to damage it.
- **A result that couldn't be stored gives up its number at a reload.** With a full store, trial 2 was lost at a reload, as the page had warned. The next trial was then also called 2, so a pupil's notes could name two different trials alike.

## 2027-01-08, at da4e22f
This second review looked where the first didn't, and found two more bugs. The code hasn't changed, so the two above still stand.

### What was tried
- **The built page, in real time:** double clicks and double taps on Start, Copy, Delete and "See the results", Enter held on Delete, and a middle button pressed during a stroke.
- **Results:** storage that the browser denies outright, leaving in mid-trial and coming Back after another tab had saved, six pairs of trials that ended together in two windows, and German, French and Arabic browsers. No result was lost or misnumbered.
- **The rod,** on the page: a net of 1,458 beads, a chain of 540, and baths of only starters and of nearly all branchers, each grown by a trial that kept up with the clock. Also the keys while the rod is up.
- **The world,** without the page: a school day's 160 rounds of the demonstration, apart from its loops. "A net" always gave a lump, as it did in 16 more baths at warmth 0 or 100. "Long chains" always gave a fiber, and "Short chains" a drip in all but one. Of 361 snips in the bath and on the rod, none joined up again within a tenth of a second.
- **Pictures** at 320 by 568, 844 by 390, 960 by 1000, 820 by 1180 and 1280 by 720. No real GPU, no browser but Chromium, and no real context menu was tried.

### Bugs
**1. A double click on "Start the trial" paints in the tank, and spoils the trial that it starts.**
- *Input:* At 1280 by 720, run a trial with the settings that the page starts with. Click "See the results", and then double-click "Start the trial" without moving the mouse. The clicks were about 0.15 seconds apart.
- *Right answer:* An undisturbed trial of 857 beads, which repeats the first: 7 molecules, 69% linked, an average of 85.0 and a longest of 101. The pupil aimed only at the button, and README.md says that it takes a tool pressed in the tank, or a dial, to disturb a trial. The same double click disturbs nothing when the page isn't scrolled.
- *What it did:* The page jumped to the top, and a starter was painted where the button had been. The trial was "Disturbed" from 0:00, with 858 beads, and its row had 8 molecules, 78%, 84.3 and 96. Such a row can never be part of a fair test. A double tap at 390 by 740 did the same, when the button was in the upper part of the screen.
- *Likewise:* At 1280 by 720, a double click on "See the results" painted a starter in the finished bath and set it running, so it no longer matched its row.

**2. While the rod is up in a tall window, Space uses the tool away from its ring, and the keys can't reach the lower half of the tank.**
- *Input:* At 820 by 1180, run a trial with the settings that the page starts with. When it has ended, choose "Dip the rod", and press Space in the tank with the mouse elsewhere. At once press Shift+Down twice and Shift+Left twice, and choose Stoppers. Pause at 0:37. The whole tank is in view, and a glowing tip of the fiber is inside the ring. Press Space in the tank.
- *Right answer:* That tip becomes a stopper, which leaves 857 beads and 13 active tips. The ticket says that this works by keyboard, and on a tip that the rod is carrying. A click in the ring's middle does just that.
- *What it did:* The ring jumped up by more than its own width, and four loose stoppers were painted there. The bath had 861 beads and still 14 tips. Five more presses of Shift+Down before Space made no difference, since the ring won't go below the middle of the tank. It also jumped at 960 by 1000, which is about half of a desktop's screen.

### For the owner to decide
- **Tips inside a lump hardly glow.** README.md says that the glow marks the active tips, and the hint says to tap a glowing one. In the pictures of a lump of 133 beads and one of 1,458, it showed only at the rim. Further in, a plain tip is still gold, but there's no telling a brancher or a starter that's growing from one that has stopped without the lens.
