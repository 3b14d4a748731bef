# Reviews

Bugs 1, 2, 3, 5 and 6 have since been fixed, and an object now stays chosen where it doesn't fit. Bugs 4, 7, 8 and 9 are still open.

## 2027-01-08, at 49eb6e4

I drove the built page in headless Chromium with mouse, touch and key events, at 1400 by 900 and on an emulated phone of 360 by 740. I didn't try a real phone or a screen reader. Places are in the scene's units.

### Bugs, worst first

**1. With Chalk, a finger's double tap on one piece rejects its neighbor too, or leaves a dot.**
- *Input:* On the phone, clear the wall, draw from (450, 300) to (950, 300), and let it finish. Tap a long piece 38 units from its right end, and within half a second tap 20 units from that end. The taps are 9 pixels apart, and both are on the piece.
- *Right:* One piece falls, and nothing else changes, as with a mouse's double click. The neighbor was never touched, and a rejection can't be undone.
- *Seen:* The piece and its neighbor both fell, in four tries of four. The same two taps at the middle of a long piece rejected it and left a stray dot, in two tries of two.

**2. Choosing "Keep it" swaps Turn for Chalk, so the next tap throws a piece away.**
- *Input:* Open a saved cat, and choose Turn. Choose Clear wall, and answer "Keep it". Tap a wrench to turn it.
- *Right:* Declining changes nothing, so Turn is still in hand and the wrench is turned.
- *Seen:* Chalk was in hand, and the wrench was rejected for good. The tally went from 37 pieces to 36. The tool buttons and the hint do change, but a finger gets no red light first. Choosing an animal and pressing Escape at the question also swaps the tool.

**3. With Turn, two quick taps on one piece can turn it twice.**
- *Input:* Save the cat that `Works(0)` builds at Fair when it's advanced 0.25 seconds at a time, and open it on the phone. Its lower right whisker is the wrench with seed 10708603. With Turn, tap (718.85, 261.08), near where it crosses the cheek, and within half a second tap (770, 272).
- *Right:* It's turned once. README.md says that "two taps within half a second anywhere on one piece" count once.
- *Seen:* The first tap turned it, and the second turned it back. With the first tap at (730, 264), it's turned once. This is rare: about one piece in a hundred had such a spot along its middle.

**4. After a touch, the mouse lights a piece that its click then misses.**
- *Input:* On a screen with both touch and a mouse, choose Turn and tap the empty wall with a finger. Then rest the mouse 21 units below the middle of the cat's lowest piece, and click.
- *Right:* What's lit is what the click turns, as README.md says.
- *Seen:* A wrench was lit, and the status said "Click to turn this wrench end for end." The click turned nothing, and the status said "There's no welded piece here to turn."

### For the owner to decide

These may well be deliberate, and README.md gives all but the last. I saw each of them.

- **Some pieces can't be turned,** though the ticket makes no exception. In 15 animals at each setting, that was 53 of 533 pieces at Fussy, 26 of 491 at Fair and 16 of 491 at Loose. All were pipes, chains, hex keys, forks, nails or hooks. At Fair, 5 of the 26 would have been close enough with a small nudge.
- **Holding Ctrl+Z scraps a drawing without asking,** since Undo of one line never asks. One held key dropped six lines and all 17 of their pieces, and Redo brings back only chalk.
- **An animal that has only been watched is scrapped without asking.** Clear wall dropped a finished cat at once, though it had been unveiled.
- **Opening a second window, even for a moment, cancels the first one's picks and ends its Pause.** Nothing says so afterwards.
- **While paused, what has fallen still hangs on the wall,** only dimmed. Pause, scrap a cat and choose Heron, and the whole cat lies over the heron's chalk. A second click on a piece that was rejected while paused leaves a dot.

### What held

- 45 animals, at all three settings, were each finished within 81 seconds of the river's time. With every piece turned that could be, each came back from a save in just the same poses.
- Some 800 random turns, picks, rejections, lines, undos, settings and reloads across two windows gave no panic. No object showed twice, no fallen piece came back, one window had the crane, and both showed the same sculpture.
- A scribble of over 2,100 steps at Fussy and Triple speed ran at over 50 frames a second, and reloaded with 242 pieces in under a second.
- A held Enter or Space rejects one piece. Shortcuts do nothing in the gallery or the Animals menu. A title with markup, an emoji and Hebrew outlasts a reload, and leaves the picture well formed. A save that's cut short opens as a first visit, and is set aside.

## 2027-01-08, at 18fb834

The code is the same as above, so I looked elsewhere: the dialogs and the menu, other window sizes, a pen, the accessibility tree, and frozen or restored windows. I drove the built page in headless Chromium, at 1400 by 900 unless I say otherwise. The pen and the phones were emulated. The bugs are numbered on from those above, which I didn't try again.

### Bugs, worst first

**5. A double click on "Keep it" destroys part of the sculpture.**
- *Input:* Let the Snail finish, and reload. Choose Clear wall, and double-click "Keep it", with 120 ms between the clicks.
- *Right:* Nothing changes. The person asked to keep the sculpture, and never aimed at the wall.
- *Seen:* The piece behind the button was rejected for good, in four tries of four. With Sponge in hand, at Undo's question, the line behind it was rubbed out, and a snail went from 35 pieces to 19. With bare wall behind it, a dot was left, and the crane went to fetch a nut or a cog for it. A double click on "Scrap it", or on Heron, Elephant or Snail in the menu, also left a dot. One on "Got it" or "Back to the river" often chose an object, which stops the river. A finger's double tap on "Keep it" did no harm.

**6. A screen reader's command to press a piece neither turns nor rejects it.**
- *Input:* Open a finished cat, and choose Turn. Give the button "Turn the wrench" its default action, which is how assistive software presses a button without sending a key. I sent it through Chromium's accessibility tree, by `doDefault()` in `chrome.automation`, and had no real screen reader.
- *Right:* The wrench is turned. It's offered as a button of that name, and the ticket's case 6 has a screen reader's user press it.
- *Seen:* None of the 36 pieces turned, and the status said "There's no welded piece here to turn." With Chalk, none of the 36 "Reject the…" buttons did anything. The same action did work on Unveil, and a real Enter key works on a piece.

**7. At some window widths the scene jumps as the tally changes, and bends the line that's being drawn.**
- *Input:* In a window of 880 by 700, with a bare wall, draw from (300, 150) to (1100, 150). At once begin a second line at (200, 350), and move the mouse dead level for a few seconds.
- *Right:* The second line is level, as it is at 1400 by 900.
- *Seen:* As the tally reached "2 pieces", the scene jumped up 19 pixels. The saved line has a step of 31 units in it, from y = 350 to 381, in three tries of three. At 768 by 700 the step was 11 units. It needs a narrow band of widths, which will vary with the font. I found no jump at 14 common sizes of phone and tablet.

**8. A change in another window moves the keyboard's focus to a different piece.**
- *Input:* Open a saved cat, and Tab to a wrench in its body. In a second window, reject a whisker. Close that window, and press Enter in the first.
- *Right:* The wrench falls, since it had the focus and hasn't changed.
- *Seen:* The focus had moved to the next piece, a saw blade, and that was rejected for good. The page showed it as focused, but no key had moved it there.

**9. A palm that the system cancels wipes out the pen's line.**
- *Input:* Draw with a pen from (100, 200) to (300, 200), and keep it down. Touch the wall at (380, 450), and cancel that touch, as a tablet does when it recognizes a palm. Draw on, and lift the pen.
- *Right:* The pen's line stays, as it does if the touch is lifted normally. The pen was never interrupted.
- *Seen:* The line vanished at the cancel, the rest of the stroke drew nothing, and no line was saved.

### For the owner to decide

- **After "This mudguard doesn't fit here", a tap on another place rejects the piece there.** The first tap put the object down, though the status still speaks of it, and README.md says that letting go there "changes nothing". On a phone, trying a second place cost a piece for good.
- **A tap on a small screen has to be very still.** A slip of 6 pixels on a sideways phone of 740 by 360 made it a drag, and so did 4 on an upright one that showed the whole scene. Chalk then drew on the piece, and Turn did nothing without saying why.
- **A palm that lands before the pen is the one that draws.** It left a dot, and the pen's whole line was ignored.
- **On a sideways phone the status is cut short,** as in "There's no welded piece …". At 320 by 568, and on a touch screen of 1024 by 600, it's below the bottom of the screen.
- **After a rejection by keyboard, Tab starts again at the first piece,** so rejecting the neighbor too, as Help suggests, can take dozens of presses.

### What held

- 26 picks, made up to four at a time, were welded just at their ghosts, and just the marked pieces fell. Of ten rejections, eight got one whole piece of another kind, and two were refitted only after 15 seconds.
- Tiny rings, a retraced line, a tight zigzag, a spiral and lines along the wall's edges were all finished at Fussy, and came back from a save in the same poses. A wall of 150 dots was finished too.
- A frozen window, and one that was brought back by the Back button, both took up the other window's work and wrote over none of it. Full storage gave a notice. A save without Turn's fields kept every piece.
- A line survives a release outside the window, and the opening of Help or the gallery while it's being drawn. A click that dismisses the Animals menu does nothing to the wall. The downloaded picture opens by itself, and looks right.
