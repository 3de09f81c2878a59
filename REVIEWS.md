# Reviews

## 2027-01-09, of commit 7584327

A point is (azimuth, elevation). Settings that aren't given are those of the first example, "Opening sweep".

### Bugs, worst first

**1. A level title that goes just over the zenith and comes straight back spins all the way round.**
- Input: in "Opening sweep", type the points (0, 20), (180, 88) and (0, 20), and set Keep it upright to "Level with the dome's rim". The title is past the zenith only in frames 117 to 122, of 240.
- Right answer: a rotation of about 0 from start to end, since the title comes back the way that it went. README.md says that it's upright wherever the limit on its roll lets it be, and not rolling at all is upright in the other 234 frames. The page does just that if point 2's azimuth is 179.9 or -179.9: the rotation starts and ends at 0, and with 179.9 is never over 3.5°.
- What it did: it rolled one way at the turn limit for the whole show. The exported rotation is 57 in frame 0, 87 in frame 30 and 296 in frame 239, all low at the front, where upright is 0. All 77 seats are too fast, where 179.9 gives 57, and "Slow it down for every seat" gives 40 seconds, where 179.9 gives 14. The notice doesn't tell the two apart: it says 180° for one and 176° for the other, both at about 4 s.
- It also happens in 12 seconds through (30, 20), (-150, 85) and (30, 20), and with a hold of 3 at each end of the first path, where the title spins through both holds.

**2. Delete in the Cue field removes the point.**
- Input: in "Opening sweep", click point 2, click in Cue, and press Delete. Or, on a stop with a cue, type a Hold of 0, press Tab to reach Cue, and press Delete to clear it.
- Right answer: the path stays as it is. The focus is in a text field, and Delete in that same field only edits the text when the point has a hold.
- What it did: it removed point 2, leaving (-44, 16) and (56, 36), and saved that with no message. Undo brings it back, until the page is reloaded.

### For the owner to decide

README.md names each of these gaps, and I saw each on the page.

- **Should a title make up whole turns?** Take a level title in 12 seconds, with a hold of 8 at (0, 30), then three laps of (0, 85), (90, 85), (180, 85) and (-90, 85), then (0, 85) and (0, 30). It leans 149° in frame 0, and turns 240° during the hold, passing upside down, to get ready for laps that haven't begun. Skipping whole turns would let it be read there. The notice gives only 11.30 s, which is after the hold. README.md's proved rule read as though this couldn't happen, so I've corrected it.
- **Should the page say when the rim cuts off the title?** Take "IO", growing from 20° to 80° on its way from (0, 30) to (0, 3) in 30 seconds, with a viewing range of 90°. The feet of both letters end up cut off, and the page says "All 77 seats are fine". Only the pictures show it, and only with the playhead there.
- **Should drawing a new path keep the old show under "Your earlier shows"?** One stroke replaces every point, hold and cue, and after a reload they can't be had back.
- **Should a refusal to slow down mention a shorter duration that would do?** The show `hairpin`, in rules/samples.tests, is told at 30 seconds that "Even 60 seconds is too fast", though at 8 it's too fast for nobody. You've ruled that the button never shortens a show, so this is only about its advice.

### What else I tried

All of it was on the built site in Chromium, and none of it showed a bug.

- **1,325 generated shows,** opened as files and checked against a calculation of my own: the number of records, the two ends, cued holds, the roll, the widths, and each row's speed and angle in a theater of nine seats. They had up to 24 points, often coinciding or at the rim or the zenith. Another 245 didn't fit their holds and cues, and were rightly refused.
- **306 more,** for the lean, its notice, and that slowing down clears the flags when a second less doesn't.
- **The largest show,** with 24 points, 3,600 frames and 150 seats. Opening it and asking to slow it down each took under half a second.
- **Typing:** odd entries in a point's four fields, odd and overlong words, and leaving an entry by a drag, Undo, Remove or Export. Delete and Ctrl+Z do nothing behind the export dialog.
- **Saved work:** Undo and Redo of growth, reloading, two tabs, damaged and out-of-range files, getting back earlier shows from a full list, and full storage, which the page reports.

I didn't try touch, a crash of the browser, or any other browser.
