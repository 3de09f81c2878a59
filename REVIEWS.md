# Reviews

Bugs 1 to 4 below have been fixed, and the owner has settled the questions. README.md says what holds today.

## 2027-01-09, of commit 7584327

A point is (azimuth, elevation). Settings that aren't given are those of the first example, "Opening sweep".

### Bugs, worst first

**1. A level title that goes just over the zenith and comes straight back spins all the way round.**
- Input: in "Opening sweep", type the points (0, 20), (180, 88) and (0, 20), and set Keep it upright to "Level with the dome's rim". The title is past the zenith only in frames 117 to 122, of 240.
- Right answer: a rotation of about 0 from start to end, since the title comes back the way that it went. README.md says that it's upright wherever the limit on its roll lets it be, and not rolling at all is upright in the other 234 frames. The page does just that if point 2's azimuth is 179.9 or -179.9: the rotation starts and ends at 0, and with 179.9 is never over 3.5°.
- What it did: it rolled one way at the turn limit for the whole show. The exported rotation is 57 in frame 0, 87 in frame 30 and 296 in frame 239, all low at the front, where upright is 0. All 77 seats are too fast, where 179.9 gives 57, and "Slow it down for every seat" gives 40 seconds, where 179.9 gives 14. The notice doesn't tell the two apart: it says 180° for one and 176° for the other, both at about 4 s.
- It also happens in 12 seconds through (30, 20), (-150, 85) and (30, 20), and with a hold of 3 at each end of the first path, where the title spins through both holds.

**2. Delete in the Cue field removes the point.**
- Input: in "Opening sweep", click point 2, click in Cue, and press Delete. Or, on a stop with a cue, type a Hold of 0, press Tab to reach Cue, and press Delete to clear it.
- Right answer: the path stays as it is. The focus is in a text field, and Delete in that same field only edits the text when the point has a hold.
- What it did: it removed point 2, leaving (-44, 16) and (56, 36), and saved that with no message. Undo brings it back, until the page is reloaded.

### For the owner to decide

README.md names each of these gaps, and I saw each on the page.

- **Should a title make up whole turns?** Take a level title in 12 seconds, with a hold of 8 at (0, 30), then three laps of (0, 85), (90, 85), (180, 85) and (-90, 85), then (0, 85) and (0, 30). It leans 149° in frame 0, and turns 240° during the hold, passing upside down, to get ready for laps that haven't begun. Skipping whole turns would let it be read there. The notice gives only 11.30 s, which is after the hold. README.md's proved rule read as though this couldn't happen, so I've corrected it.
- **Should the page say when the rim cuts off the title?** Take "IO", growing from 20° to 80° on its way from (0, 30) to (0, 3) in 30 seconds, with a viewing range of 90°. The feet of both letters end up cut off, and the page says "All 77 seats are fine". Only the pictures show it, and only with the playhead there.
- **Should drawing a new path keep the old show under "Your earlier shows"?** One stroke replaces every point, hold and cue, and after a reload they can't be had back.
- **Should a refusal to slow down mention a shorter duration that would do?** The show `hairpin`, in rules/samples.tests, is told at 30 seconds that "Even 60 seconds is too fast", though at 8 it's too fast for nobody. You've ruled that the button never shortens a show, so this is only about its advice.

### What else I tried

All of it was on the built site in Chromium, and none of it showed a bug.

- **1,325 generated shows,** opened as files and checked against a calculation of my own: the number of records, the two ends, cued holds, the roll, the widths, and each row's speed and angle in a theater of nine seats. They had up to 24 points, often coinciding or at the rim or the zenith. Another 245 didn't fit their holds and cues, and were rightly refused.
- **306 more,** for the lean, its notice, and that slowing down clears the flags when a second less doesn't.
- **The largest show,** with 24 points, 3,600 frames and 150 seats. Opening it and asking to slow it down each took under half a second.
- **Typing:** odd entries in a point's four fields, odd and overlong words, and leaving an entry by a drag, Undo, Remove or Export. Delete and Ctrl+Z do nothing behind the export dialog.
- **Saved work:** Undo and Redo of growth, reloading, two tabs, damaged and out-of-range files, getting back earlier shows from a full list, and full storage, which the page reports.

I didn't try touch, a crash of the browser, or any other browser.

## 2027-01-09, a second review, of commit 1d437b5

The code is the same as in the review above, so its two bugs stand, and these are numbered on from them. I looked where it didn't: at dragging, drawing, touch, the layout and a crash. A window's size is that of the page within it, in pixels.

### Bugs, worst first

**3. The pictures can jump during a drag, and the point then lands some 20° from where it was aimed.**
- Input: in a window of 1440 by 900, choose "Straight overhead". Scroll to the bottom, which brings the whole table into view and leaves the pictures showing. In the projection frame, drag point 3 straight down, and let go where (0, 50) was when the drag began.
- Right answer: point 3 is at (0, 50), as it is when the page isn't scrolled. The picture has to stay still under the pointer, as the tests of the lean notice and of stops ask.
- What it did: the lean notice went as the point crossed the zenith, and both pictures dropped by 53 pixels. Point 3 was saved at (0, 75.4). It's (0, 66) at 1366 by 768, and (0, 67.4) at 1920 by 1080.
- It also happens with no scrolling, in a few narrow bands of window widths, such as 1222 to 1228. At 1224 by 900, choose "Round the rim", press "Add a point" four times, and click point 1. Then click point 10, with the mouse slipping by one pixel. The pictures drop by 36 pixels at the press, and the point goes from (150, 25) to (156.9, 5.6). At 1220, a stroke that's drawn round the dome at an elevation of 25° ends at 3.8°.

**4. In the middle of a stroke, a point that's drawn within 2° of the zenith doesn't snap to it.**
- Input: in "Straight overhead", choose Draw. In the projection frame, draw a straight stroke from (0, 36), through the zenith, to (180, 35). Then give point 3, which looks as if it's on the zenith, a hold of 6.
- Right answer: point 3 has an elevation of 90. README.md says "A point that's dragged or drawn to within about 2° of the zenith snaps to it." With 90 typed in, the turn is centered on the hold, the title arrives with a rotation of 4°, and no seat is too fast.
- What it did: point 3 is at (180, 89.5). The title starts turning nearly 4 seconds before the hold, and arrives with a rotation of 98°. It's too fast for 58 of the 77 seats.
- A stroke from (0, 36) to the zenith and on to (90, 34) likewise gives (90, 89).

### For the owner to decide

- **Should a drawn path keep the stroke's corners and small loops?** It gets a point about every 28°, wherever that falls. A stroke from (0, 20) up to the zenith and back turns round at 76°. A circle 16° across becomes a line there and back, and one 8° across becomes a title that never moves.
- **Should sliding a path against the rim flatten it for good?** In "Opening sweep", slide from (0, 70) to (0, 30), let go, and slide back. Point 1 has gone from (-44, 16) to (-51, 27.8), and the others are where they were. Undo mends it, but nothing says that the shape has changed.
- **Should a refused angle say what's allowed?** An azimuth of 270 gets only "Azimuth: This isn't valid.", and an elevation of 95 is told no more. The code has the words "Use an azimuth from -180 to 180.", but the page doesn't show them there.
- **Should "Your earlier shows" tell versions apart?** Two with the same words, number of points and duration have the same entry, such as "ANDROMEDA, 4 points, 8 s".

### What else I tried

All of it was on the built site in Chromium, and none of it showed a bug.

- **Touch and a pen,** both emulated. By touch, at 390 by 800: all three tools, a second finger, picking a seat, and leaving an entry for another point, Save or Undo. By pen: leaving an entry for a drag.
- **A crash:** I killed the browser 0.1, 1 and 7 seconds after a drag. The show and the earlier shows came back each time. Going Back to the page, after another tab had changed the show, gave the new one.
- **Drags:** 124 in the view from a seat, in theaters at the ends of their ranges, each of which landed under the pointer. Also Escape with each tool, letting go outside the picture, and a right click in mid-drag.
- **1,500 random steps** of pressing, dragging, keys and entries, some of them in mid-drag. Nothing panicked, and after each 500 the export was the same before and after a reload.
- **The largest show,** dragged through 240 moves and played. Memory stayed level and playing kept time, though each move took about 0.6 seconds.
- **Odds and ends:** sorting the table, accented, Greek and Cyrillic words, an input method that runs past 40 characters, and a file with a byte order mark.

I didn't try a real touch screen or any other browser, and didn't repeat the first review's checks of the figures.
