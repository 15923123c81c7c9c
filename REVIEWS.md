# Reviews

The five bugs below have since been fixed, and README.md has the owner's answers to the questions.

## 2027-01-08, of 03c3dbc

There are two small bugs, both in the layout. None was found in the three rules, the hammock or the
saves. Houses have the numbers in the page's labels, and the sample is the tests' game of town 7.

### Bugs

**1. On a laptop, the end of a long forecast is cut off, and a mouse can't get to it.**

- Input: in a window of 1200 × 800, build 12 of the sample's roofs, give Bjorn the hammock, choose
  Cottage and point at house 24. Or at 1280 × 800, build 14 of them, choose Barn and point at house 7.
- Right: the whole forecast can be read before the click. It's how the player weighs a move, and its
  last sentence is the warning, here that Bjorn will leave, and so take the town's one hammock.
- Seen: in the first case, "It earns a seed. Tick the beetle finds an empty room. Bjorn gives up
  waiting." is out of sight. In the second, so is "Orson gives up waiting." The box has a scroll bar,
  but moving the mouse to it ends the forecast, and the wheel over the house doesn't scroll it. The
  leaver's row is still dashed. Of the sample's 24 forecasts, one is cut at 1280 × 800, five at
  1152 × 720 and six at 1100 × 700.

**2. On a phone, tapping the "+" on top of a very tall town undoes a roof.**

- Input: in free town 7, at 390 × 760, build 21 Lean-tos, each on the newest larger house, in the
  repeating order unflipped, flipped, flipped, unflipped. Tap the "+" on house 42.
- Right: the chosen roof is tried there, as it is after 20 roofs. The "+" says that it fits.
- Seen: the "+" lies under the Undo button, so the last roof is taken off, and the roofs left go from
  39 to 40. After 23 roofs, a tap on the middle of the top house does the same. The wind makes no
  difference.

### For the owner to decide

- **Should the hammock move someone in at once?** After 10 of the sample's roofs, Hypatia takes the
  empty house 18 as she gets it, and the score goes from 108 to 114, with no forecast. README.md says
  so, but the hammock's ticket didn't ask for it. Undo takes it back.
- **Should a save that's lost or cut short come with a notice?** A save with a refused sixth move
  opened with five roofs, and the next move saved over the rest. One with 12 good roofs and then a
  move that can't be read opened today's town. Both were edited by hand, but a real save with a gift
  went the second way when the page was rolled back to 12a3298. None gave a notice. The unread text
  stays in storage, but the page has no way to bring it back.
- **README.md's limit on older tabs is gloomier than what was seen.** A tab that had been left open
  on 12a3298 kept its own town after the gift, said that its next move couldn't be saved, and
  replaced nothing. Only an older page that was loaded afresh did what Limits says.

### What was tried

All of this was on the built page in Chromium, except for the last item.

- 54 random games, dealt and free, with 1,680 roofs and saplings and 56 gifts, mixed with Undo and
  reloads. Tenants, the line, tiles, forecasts, scores, best scores, the upright hammock and the
  drawn outlines of the newest houses were read back, and agreed with a separate model.
- 25 saves with no gift opened alike in the page from before the hammock and in this one.
- Saved gifts that were repeated, negative, huge or not whole. Full storage, which gives a notice.
  Two tabs growing at once. Five trees grown to the last roof, which reload in half a second.
- Enter held on Undo, New town and the ending's buttons, and double taps where the dialog's Plant it
  comes up under the finger. None lost a town.
- Three branches of 22 Lean-tos in the wind, on a laptop and a phone. No house left the frame.
- 4,800 more tangled towns, of which two were found to be tight. In 90 seconds, neither waited over
  1.5 seconds, or moved a house over 0.6% of the first house's width in a frame.

## 2027-01-08, a second look, of db98101

This looked where the review above didn't: at fingers on a swaying town, other screens and the
browser's settings. There are three small bugs, and none loses a town. The code hasn't changed, so
the two above are still open.

### Bugs

**1. In the wind, a finger's first tap sometimes builds a roof that was never tried.**

- Input: on a touch screen of 390 × 844, with the wind on, open a save of 12 of the sample's roofs.
  At 1.1 seconds after the page starts to load, put a finger of radius 12 px on (285, 280), at the
  edge of house 21, and lift it 0.3 seconds later. The house has to sway toward the finger during the
  tap, so on a busier machine the moment may be a few tenths of a second off.
- Right: Cottage is only tried, and the forecast warns "Bjorn gives up waiting". README.md and the
  help both say "tap once to try and again to build".
- Seen: in 10 runs of 10, it was built and saved with no forecast. The roofs left went from 10 to 9,
  and Bjorn gave up. With the wind off, all 10 only tried it. It happens without any timing too: of
  440 taps of 0.1 seconds, scattered round that town's open houses, two built at once, on houses 15
  and 21. Of 220 in still air, none did. Undo takes it back.

**2. In a free town on a small phone that's held sideways, the cards run into each other.**

- Input: open a new free town at 568 × 320, or at 667 × 375.
- Right: each card's name, shares and turns can be read, as they can in a dealt town at that size.
  They're what a roof is chosen by.
- Seen: at 568 × 320, the names run together, Gable's "50%" is printed over Cottage's "59%", and the
  right-hand share and turn of the other five are mostly hidden. At 667 × 375, the right-hand figures
  spill out of all six cards, and lose their ends. They spill in a desktop window of 800 × 600 too,
  but not at 844 × 390.

**3. In a dark high-contrast theme, the hammock's buttons are blank.**

- Input: with `forced-colors: active` and a dark scheme, open a save of 12 of the sample's roofs, at
  1200 × 760.
- Right: each button shows its hammock, since it has no words.
- Seen: each is a plain white square. The other buttons' icons can be seen.

### For the owner to decide

- **Should a finger be able to ask who lives in a house?** A mouse or N shows "6,710 tiles at 35°,
  for Ursula the bear", but neither a tap nor a long press on a roofed house shows anything.
- **Should a stylus try a roof first, as a finger does?** One that can't hover builds at its first
  touch, so its user never sees a forecast. README.md speaks only of pointing and of fingers.

### What was tried

All of this was on the built page in Chromium, with touch, the stylus and the themes emulated. Nothing
went wrong but what's above.

- Whether each open house and each "+" takes its own click, all through the sample and 14 random games.
- 21 window sizes from 320 × 568 to 3440 × 1440, dealt and free, and the help in dark mode.
- Two taps on each house that could be roofed in three crowded towns, double taps on Build and on a
  hammock's button, and taps on the plots while the camera glides.
- 18 odd town numbers, the dialog's buttons after a bad one, shortcuts while it's open, and planting a
  new town while the old one grows. Caps Lock, and Ctrl+Z on a Russian keyboard.
- Storage that's blocked, or cleared by another tab, and damaged best scores. Going Back to a cached
  page after another tab has built. Today's town in two time zones that are 25 hours apart.
- 1,250 random clicks, taps and keys, shared between a laptop's tab and a phone's. There was no panic,
  and after each of the five games, both tabs and a reload showed the same town.
