# Paths Across the Dome

Motion that looks gentle on a monitor can whip over an audience's heads in a planetarium. On this page you drag a title's path over the dome, and see its speed and shape in the fisheye projection frame and from any seat of a tilted theater. It runs in the browser, with no server.

It's written in Stet, whose pages are experimental. It has only been tried in Chromium.

    stet run --watch    # serves it at http://127.0.0.1:8080, and needs Node 22.15 or later
    stet prove          # proves the claims
    stet test           # runs the tests
    stet release        # writes the site to site/dist

## Using it

1. **Shape the path** in either picture. Drag a point, drag the line to bend it, slide the whole path, or draw a new one. A point can also be typed in, or nudged with the arrow keys, and Enter on it goes to its fields. A field that refuses an entry says what it takes. Delete removes the selected point. In a text field, even a Cue that can't be typed in, the only shortcut that works is Escape, so no key there removes a point. Any change in mid-drag abandons the drag first, and a point that was being pulled out of the line goes with it.
2. **Let it stop.** Give the selected point a *hold*, and it's a *stop*, where the title stays for that long. A stop between the two ends can also have a *cue*, which is when the title arrives. Both are in seconds, to a tenth. Stops are blue squares in the pictures, and holds are blue bands on the chart. The selected stop's arrival and departure are under its fields. Paused in a hold, the title's letters are drawn over the points, and that stop is only outlined. It can still be dragged.
3. **Pick a seat** on the plan, and press Play. The path turns orange where the title is too fast for that seat, and has a violet band where it's out of range. The table gives each row's worst figures, and a notice says if the title leans by more than 15°.
4. **Set** the title, its motion, the theater and the limits of comfort. Under Width, *Grow or shrink* gives the title an *End width* too, from 10° to 90°. That begins equal to Width, is independent of it from then on, and is forgotten when the switch is turned off.
5. **Export** the frames as CSV or JSON. The dialog explains each column.

The show is kept in the browser, and is the same in every tab. Save and Open move it as a file. Undo takes back up to 200 changes, until the page is reloaded or another tab changes the show. The last 10 shows that an example or a file has replaced are under Examples, as "Your earlier shows".

## The rules that it keeps

The proofs are about the functions in site/src/rules, and say nothing of a call that panics. Three things are only tested, for every rule below:
- **The geometry.** The proofs don't follow trigonometry. So they take the code's word for where a point, an eye or the title's outline is, which way is upright, and what a seat's speed and angle are. Those are tested against *the model*, in rules/model.tests, which is a slow calculation that shares no code with the page's geometry.
- **The CSV file.** What's proved of the export is about its records and the JSON file. That the CSV file has the same records is tested.
- **The page itself:** that it gives the rules the right show, and draws and downloads their answers.

**The title is exactly at a stop in every frame of its hold, and arrives in the frame nearest its cue.**
- Stops cut the path into *moves*, and don't change its shape. The duration includes the holds. The first point's hold starts the show, and the last point's ends it.
- The start, the cues and the end are fixed times. Between two of them, after taking out the holds, each move gets one second. The moves share the rest in proportion to their lengths, or equally if none has any. Each arrival and departure then goes to the nearest frame, the show's end being its last frame.
- "Ease in and out" eases each move. "Steady" keeps one speed within a move, but slows evenly to rest over the last second before a stop, and speeds up evenly over the first second after one. In a move of under two seconds, each of those takes half the move.
- Proved, for every duration, pacing and frame rate: the title is exactly at each stop from the frame of its arrival to that of its departure. The arrival is within half a frame of any cue, and the stay is as long as the hold, to within a frame. A hold at an end starts or ends the show. Rounding takes at most one frame from a move's second.
- Only tested, against the model on generated shows: where the title is between stops. That covers how the moves share the time, the pacing, and that it reaches and leaves a stop neither early nor late, and without a jump.
- Only tested: that a level title which stops at the zenith in mid-path has its turn centered on the hold, and that a title which arrives leaning goes on coming upright. The rules below for the roll, upright and the notice apply in a hold as they do anywhere else.

**No move is left less than a second.**
- A change that would do that is refused with the reason, and so is such a file. That goes by the times as typed, whatever the frame rate.
- Proved: holds and cues are found not to fit if, and only if, two fixed times are too close for the holds between them and a second for each move.
- Checked whenever a show is made, changed or read: that it fits, and that only a stop between the ends has a cue.
- Only tested: the messages, and that a refusal changes nothing and leaves nothing to undo.

**Both pictures stay still from a press to its release, so a point lands where it's aimed.**
- They're fixed in the window for that long, whatever else changes. Nor does the page scroll back when it gets shorter, as it does when the lean notice goes. It leaves that room blank until it's scrolled out of sight.
- Only tested, in generated windows and scroll positions, with moves, keys and another tab's changes in mid-press.

**A hold and a cue stay with their point.**
- That's so when it's dragged, typed, nudged or slid, and when other points come or go. A cue is cleared if its point ceases to be a stop between the two ends. A new point has neither, and drawing a new path clears them all.
- All of that is only tested, as is that Undo, Save, Open and reloading cover them.

**A title that grows or shrinks has exactly its Width in the first frame and its End width in the last, and never goes outside them.**
- Its width changes by the same amount in every frame, whatever the pacing, and during holds too. It keeps the proportions that it would have at the larger of the two widths.
- Both exported files end each record with `width`, and the figures by the playhead include it. With the switch off, neither does.
- Proved, for every duration and frame rate: the exported records have a width if, and only if, the switch is on. It's exactly Width in the first and End width in the last, is never outside them, and is within half a thousandth of a degree of the straight line between them.
- Only tested: that the pictures and the seats' figures use that width, the proportions, and the figure by the playhead.
- Only tested: the switch and the slider, that Undo, Save, Open and reloading cover them, and that a file with an end width out of range isn't opened.

**Growing never changes the title's direction or rotation.**
- Proved: every exported column but `width` follows from the path and its motion alone. The direction and top that are handed on for drawing and measuring don't depend on the size either.

**With the switch off, a show exports just what it did before a title could grow.**
- Only tested: both files of the five examples and of 100 generated shows with stops are the same, byte for byte. The exception, here and in the next rule, is a level title that now undoes a turn at the zenith.

**A show with no holds exports just what it did before there were any.**
- Only tested: the CSV files of the four older examples and of 200 generated shows are the same, byte for byte.

**The title never rolls on the dome faster than the turn limit, so passing overhead never flips it.**
- Carry the title from one frame's direction to the next's along the shortest arc, without twisting it. Its *roll* is the angle from there to how it really lies in the next frame. Going round the dome isn't by itself a roll. It does change the exported rotation, by an amount that's called the *drift*. So the rotation can change faster than the limit, and by more than 4° in a frame.
- Proved: from one exported record to the next, the roll is no more than the turn limit allows, and is under 4° whatever the settings. That takes the roll to be the change in rotation less the drift.
- Only tested, against the model: the drift itself, which is right to a thousandth of a degree.
- Only tested, by reading both exported files on generated paths: that the direction follows the points without a jump, that the tops roll within the limit, that the rotation never wraps, and that the angles say the same as the vectors.
- Only tested, on fixed paths: that a turn is centered on the zenith and has no jolt.

**The title is upright wherever the limit on its roll lets it be.**
- A frame's *lean* is the angle between the title's top and upright, by the chosen meaning, from 0° to 180°. A level title that's exactly at the zenith has none.
- Proved: if staying upright never takes a faster roll than the limit, the title starts and ends upright. In between, it leans by no more than half a second's worth of the fastest roll that's needed.
- Proved: if some turn is too fast, a frame that's far enough from it leans by no more than half a second's roll at the limit, and not at all if it's the first or the last. Far enough means that the limit leaves time for all the turning between that frame and any other, whole turns included. Which way round that turning goes at the zenith is only tested, as the next rule says.
- Nothing limits the lean in the other frames, which can be the whole show. The title can be upside down there, even in a hold long before the fast turn.
- Only tested, against the model on generated paths: which rotation is upright, in both senses, the roll that it calls for, and that the lean is really about half of what the proof allows.

**A title that goes out and comes back along the same line, with time to turn, ends with the rotation that it began with.**
- A path *crosses* the zenith if it goes through it, to within a thousandth of a degree, and the points on either side make a bend of at most 40° there. Either way round would then do for a level title, and **at each crossing it turns the opposite way from the crossing before.**
- The first crossing takes the shorter way. If the two are equal, it goes clockwise, or by way of a rotation of 0 if a frame falls exactly on the zenith outside a hold. A sharper corner or a near miss isn't a crossing, and takes the shorter way, so a lap round the zenith is a whole turn.
- Frames can cut across to the other side of a near miss, on the way out but not on the way back. So if a path's points are the same backward, any whole turn that's left over is taken out at its sharpest turn. That's the one case in which this rule changes a show that crosses once or never.
- A title that starts at the zenith has the rotation that it leaves with, so on a curved line its two ends can differ a little.
- Proved: all of this only ever changes upright by whole turns, and changes nothing if staying upright never takes a faster roll than the limit.
- Only tested, on generated paths that are straight, curved or unsteady: finding the crossings, the way round that's taken, and the rotation at the end. So is that 200 shows which cross once or never export the same CSV files as before this rule.

**The page says so whenever the title leans by more than 15°.**
- The notice is under the playhead, whichever kind of setting is open. It flags no seat, and doesn't stop an export.
- Proved: there's a notice if, and only if, some frame leans by more than 15°. It gives the greatest lean, to the nearest degree, and one frame that has it.
- Only tested, on fixed shows: that the page shows the notice, with that frame's time.

**Starting or ending at the zenith never by itself turns the title.**
- One that's level with the rim keeps the rotation that it arrives with, or already has the one that it leaves with, at either pacing. If it stays at the zenith for the whole show, its rotation is 0. The azimuth that's typed for a point at the zenith makes no difference.
- All of that is only tested, on generated paths that start, end, pause or turn back there.

**A point or a stroke that comes near the zenith snaps to it.**
- Near means about 2° in the projection frame, and the same few pixels in the view from a seat, which is nearer 1°. A stroke that comes that near gives a path with a point exactly on the zenith, and no drawn point is that near without being on it.
- A point that's typed, nudged or slid doesn't snap, and a level title does turn for a near miss.
- Only tested, on generated drags and strokes in both pictures.

**The export has exactly one record for each frame.**
- Proved: there are as many records as the seconds times the frame rate, numbered in order from 0. Each has the title's rotation, direction and top in that frame, and the JSON file reads back as those records.
- Only tested: the rounding, and each record's time, azimuth and elevation.

**The theater and the limits of comfort never change the exported frames.**
- One show is played in many domes, so upright for an audience doesn't follow the theater.
- The function that writes the export isn't given the theater or the limits of comfort. That the page's downloads stay the same, byte for byte, is only tested, on one show.

**A seat is flagged whenever any part of the title is too fast for it or leaves its viewing range.**
- A seat's speed is that of the title's fastest part, anywhere within its outline, and its angle is that of the furthest part. Before they're rounded up for showing, a speed is right to within 2%, and an angle of up to 120° to within half a degree. That goes for every width, seat and theater, and for a title that grows or shrinks. The plan, the table, the chart, the figures by the playhead, the colors on the path and "Slow it down for every seat" all go by these figures.
- Proved: every seat is reported on, and it's flagged if, and only if, the speed or the angle that's measured from it is over the limit in some frame. Each of the two reasons is given just when it applies, and a seat's peak is the greatest of its own figures.
- Only tested: the measuring itself, its accuracy, and the rounding up. The model tries the whole title, half a degree at a time.

**Each row of the table sums up its own seats.**
- Proved: there's a summary for each row. It counts the row's flagged seats, gives the greatest speed and angle of any seat in the row, and names a seat that has that speed. It marks just the frames in which the title is too fast or out of range for one of the row's seats.
- Checked on every call: that it's given a report for each seat, in order, and that those have the same number of frames.

**"Slow it down for every seat" lengthens the show until it's too fast for no seat, if it can.**
- Proved: of the durations from the show's own up to 60 seconds, it picks the first that it measures as too fast for no seat. It refuses only if there's none.
- Only tested: that it measures the same title and motion as the flags do, so that the plan then has no seat too fast.
- Only tested: that the button changes just the duration, so that holds and cues stay. If it refuses a show that has a cue, it says that moving a cue may help, and if the title's two widths differ, it suggests a smaller change of width.

Everything else is only tested, including the curve, the two projections, dragging and saving. The page tests read back the plan, the table and the downloads on 20 generated shows, and the chart, the figures by the playhead and the dome's drawings on fixed ones. That the show outlasts a crash of the browser has only been tried by hand.

## What it assumes

The brief leaves these open, and this is what the page does.

- **Speed is measured from each frame to the next,** for every part of the title, so turning, growing or shrinking on the spot counts as moving, and a title can be too fast even in a hold. A part that's below the rim isn't drawn, but is still measured.
- **The viewing range is a cone** around a seat's resting gaze. Every seat faces the front, and looks above level by its recline. A figure that equals its limit passes, and figures are rounded up. The starting limits, 15°/s and 70°, are a guess and not a standard.
- **"Slow it down for every seat" never shortens a show,** even if a shorter one would do. Near the zenith, a longer show can be faster, since it has time for a turn that a shorter one cuts off. So a duration beyond the one that's given may flag seats again.
- **The floor has no rake of its own.** It matches the dome, with every eye 1.2 m below the plane of the rim. So tilt changes where people look, and not how fast the title seems. Nobody's head blocks the view.
- **Upright has two meanings.** For an audience facing front, the title sails overhead without turning. That's upright for someone at the dome's center who turns to it from 20° above the front of the rim, whatever the theater. Level with the rim, it turns round as it passes the zenith. The turn limit comes first, so on a fast path, or one that circles the zenith, the title can lean for a long time. It doesn't skip whole turns, so it can spin for a long time before a fast turn as well as after it. The notice gives just one time, that of the greatest lean.
- **A hold fixes where the title is, and not its rotation or its width.** Turns are eased and centered as they are elsewhere, so one can run on into a hold, or begin before it ends. A level title that stops at the zenith twice in a row centers its turn on the whole stay.
- **A time that's halfway between two frames** goes to the later one. A hold or a cue that's typed more finely than a tenth is refused, and not rounded.
- **Rotation is measured in the projection frame,** since a roll from the horizon has no meaning at the zenith. The exported azimuth does jump there, as any azimuth must.
- **Drawing keeps only a stroke's ends and the zenith.** Between those, its points are evenly spaced, at most 28° apart unless that would take more than 24 of them. So a stroke's other corners and small loops are smoothed away. Only Undo brings back a path that's been drawn over, since it isn't kept under "Your earlier shows".
- **Sliding against the rim changes a path's shape,** since a point that would go below the rim stays on it. Once it's been let go, sliding back doesn't mend it, though Undo does.
- **A show** has 2 to 24 points and up to 40 characters, and lasts 2 to 60 whole seconds at 24, 30 or 60 frames a second. Letters are placed one by one from left to right, so scripts that join or run from right to left aren't drawn correctly. They aren't needed.

## The code

| In site/src | What's there |
|-|-|
| rules/ | The sphere, the curve, the timetable, the title's poses, size and lean, the theater, the measuring, the flags, the export and the earlier shows. The claims are all here, with their lemmas in proofs/. |
| drawing/ | The two lenses, what's drawn through them, and what a drag does. |
| state/ | The show and its history, the playhead, the chosen seat, and what keeps the pictures still. |
| views/ | The markup, its styles and the page tests. |

The seats are measured in WebAssembly, which keeps dragging smooth, so a host's content policy has to allow `'wasm-unsafe-eval'`, as the one that's built with the site does.

The page uses Stet's look, data table, tabs, menus, dialog, toasts, tooltips, shortcuts, uploads, icons and undo. It leaves out three parts that might have fitted:
- extra/zoomable, because a drag on either picture edits the path, and so can't also pan.
- extra/panes, because the two pictures have fixed shapes and share one height.
- extra/sortable, because points are put in order on the dome, and not in a list.
