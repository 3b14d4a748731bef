# Reviews

## 2027-01-08, at 49eb6e4

I drove the built page in headless Chromium with mouse, touch and key events, at 1400 by 900 and on an emulated phone of 360 by 740. I didn't try a real phone or a screen reader. Places are in the scene's units.

### Bugs, worst first

**1. With Chalk, a finger's double tap on one piece rejects its neighbor too, or leaves a dot.**
- *Input:* On the phone, clear the wall, draw from (450, 300) to (950, 300), and let it finish. Tap a long piece 38 units from its right end, and within half a second tap 20 units from that end. The taps are 9 pixels apart, and both are on the piece.
- *Right:* One piece falls, and nothing else changes, as with a mouse's double click. The neighbor was never touched, and a rejection can't be undone.
- *Seen:* The piece and its neighbor both fell, in four tries of four. The same two taps at the middle of a long piece rejected it and left a stray dot, in two tries of two.

**2. Choosing "Keep it" swaps Turn for Chalk, so the next tap throws a piece away.**
- *Input:* Open a saved cat, and choose Turn. Choose Clear wall, and answer "Keep it". Tap a wrench to turn it.
- *Right:* Declining changes nothing, so Turn is still in hand and the wrench is turned.
- *Seen:* Chalk was in hand, and the wrench was rejected for good. The tally went from 37 pieces to 36. The tool buttons and the hint do change, but a finger gets no red light first. Choosing an animal and pressing Escape at the question also swaps the tool.

**3. With Turn, two quick taps on one piece can turn it twice.**
- *Input:* Save the cat that `Works(0)` builds at Fair when it's advanced 0.25 seconds at a time, and open it on the phone. Its lower right whisker is the wrench with seed 10708603. With Turn, tap (718.85, 261.08), near where it crosses the cheek, and within half a second tap (770, 272).
- *Right:* It's turned once. README.md says that "two taps within half a second anywhere on one piece" count once.
- *Seen:* The first tap turned it, and the second turned it back. With the first tap at (730, 264), it's turned once. This is rare: about one piece in a hundred had such a spot along its middle.

**4. After a touch, the mouse lights a piece that its click then misses.**
- *Input:* On a screen with both touch and a mouse, choose Turn and tap the empty wall with a finger. Then rest the mouse 21 units below the middle of the cat's lowest piece, and click.
- *Right:* What's lit is what the click turns, as README.md says.
- *Seen:* A wrench was lit, and the status said "Click to turn this wrench end for end." The click turned nothing, and the status said "There's no welded piece here to turn."

### For the owner to decide

These may well be deliberate, and README.md gives all but the last. I saw each of them.

- **Some pieces can't be turned,** though the ticket makes no exception. In 15 animals at each setting, that was 53 of 533 pieces at Fussy, 26 of 491 at Fair and 16 of 491 at Loose. All were pipes, chains, hex keys, forks, nails or hooks. At Fair, 5 of the 26 would have been close enough with a small nudge.
- **Holding Ctrl+Z scraps a drawing without asking,** since Undo of one line never asks. One held key dropped six lines and all 17 of their pieces, and Redo brings back only chalk.
- **An animal that has only been watched is scrapped without asking.** Clear wall dropped a finished cat at once, though it had been unveiled.
- **Opening a second window, even for a moment, cancels the first one's picks and ends its Pause.** Nothing says so afterwards.
- **While paused, what has fallen still hangs on the wall,** only dimmed. Pause, scrap a cat and choose Heron, and the whole cat lies over the heron's chalk. A second click on a piece that was rejected while paused leaves a dot.

### What held

- 45 animals, at all three settings, were each finished within 81 seconds of the river's time. With every piece turned that could be, each came back from a save in just the same poses.
- Some 800 random turns, picks, rejections, lines, undos, settings and reloads across two windows gave no panic. No object showed twice, no fallen piece came back, one window had the crane, and both showed the same sculpture.
- A scribble of over 2,100 steps at Fussy and Triple speed ran at over 50 frames a second, and reloaded with 242 pieces in under a second.
- A held Enter or Space rejects one piece. Shortcuts do nothing in the gallery or the Animals menu. A title with markup, an emoji and Hebrew outlasts a reload, and leaves the picture well formed. A save that's cut short opens as a first visit, and is set aside.
