# Paths Across the Dome

Motion that looks gentle on a monitor can whip over an audience's heads in a planetarium. On this page you drag a title's path over the dome, and see its speed and shape in the fisheye projection frame and from any seat of a tilted theater. You then export its direction and rotation for every frame.

## Running it

The page runs in the browser, with no server. It's written in Stet, whose pages are experimental, and it has only been tried in Chromium.

    stet run --watch    # serves it at http://127.0.0.1:8080, and needs Node 22.15 or later
    stet prove          # proves the claims
    stet test           # runs the tests
    stet release        # writes the site to site/dist

The seats are measured in WebAssembly, so a host's content policy has to allow `'wasm-unsafe-eval'`, as the one that's built with the site does.

## A worked example

1. Run `stet run --watch`, and open http://127.0.0.1:8080. A first visit shows "Opening sweep", which is also under Examples. In it, ANDROMEDA crosses the dome in 8 seconds.
2. Look at the plan of the seats. It says "32 of 77 seats flagged", with 32 too fast and 30 out of range.
3. Press **Slow it down for every seat**. The show now lasts 13 seconds, and is too fast for nobody. The 30 seats that are out of range stay flagged, since the path hasn't moved.
4. Press **Export**, and then **Download CSV**. The file, title-frames.csv, has a header and 390 records.

```
frame,seconds,azimuth,elevation,rotation,x,y,z,up_x,up_y,up_z
0,0.000,-44.000,16.000,29.758,-0.667748,0.691474,0.275637,0.008618,-0.363081,0.931718
…
389,12.967,56.000,36.000,-27.704,0.670705,0.452397,0.587785,-0.163997,-0.682397,0.712348
```

The export dialog explains each column, and offers the same records as JSON.

## Making a show of your own

1. **Shape the path** in either picture. Drag a point, drag the line to bend it, slide the whole path, or draw a new one. You can also type a point in, or nudge it with the arrow keys. Enter on a point goes to its fields, and Delete removes the selected one.
2. **Let it stop.** Give the selected point a *hold*, and it becomes a *stop*, where the title stays for that long. A stop between the two ends can also have a *cue*, which is when the title arrives. Its arrival and departure are shown under its fields. Stops are blue squares in the pictures, and holds are blue bands on the chart.
3. **Pick a seat** on the plan, and press Play. The path turns orange where the title is too fast for that seat, and has a violet band where it's out of range. The table gives each row's worst figures.
4. **Set** the title, its motion, the theater and the limits of comfort, and then export.

## What is proved and what is only tested

A rule that's *proved* holds for every show. The proofs are about the functions in site/src/rules, and say nothing of a call that panics. **Whatever isn't called proved or checked below is only tested.** That includes three things that every rule relies on.

- **The geometry is only tested,** since the proofs don't follow trigonometry. They take the code's word for where a point, an eye or the title's outline is, for which way is upright, and for a seat's speed and angle. The tests compare these with *the model*, in rules/model.tests, which is a slow calculation that shares no code with the page's geometry.
- **The CSV file is only tested** to have the records that the proofs are about.
- **The page itself is only tested** to give the rules the right show, and to draw and download their answers. The tests read back the plan, the table and the downloads on 20 generated shows, and the rest on fixed ones.

## The brief's three rules

### Passing overhead never flips the title

The title never rolls on the dome faster than the turn limit. To find its *roll*, carry it from one frame's direction to the next's along the shortest arc, without twisting it, and take the angle from there to how it really lies. Going round the dome isn't by itself a roll, but it does change the exported rotation, by an amount that's called the *drift*. So the rotation can change faster than the limit, and by more than 4° in a frame.

Rotation is measured in the projection frame, since a roll from the horizon has no meaning at the zenith. It never wraps. The exported azimuth does jump at the zenith, as any azimuth must, but the direction follows the points without a jump.

It's proved that from one record to the next, the change in rotation less the drift is within the turn limit, and is under 4° whatever the settings. The drift itself is only tested, to a thousandth of a degree. So are the tops and the directions in the two files, and that the angles agree with them.

### The export has exactly one record for each frame

It's proved that there are as many records as the seconds times the frame rate, numbered in order from 0. Each has the title's rotation, direction and top in that frame, and the JSON file reads back as those records. The rounding is only tested, as are each record's time, azimuth and elevation.

One show is played in many domes, so the theater and the limits of comfort never change the export. The function that writes it isn't given them, and the page's downloads are compared on one show.

### A seat is flagged whenever the title is too fast for it or leaves its viewing range

A seat's speed is that of the title's fastest part, and its angle is that of the furthest part, anywhere within the title's outline. A speed is right to within 2%, and an angle of up to 120° to within half a degree, for every width, seat and theater. Figures are then rounded up for showing, and one that equals its limit passes. The plan, the table, the chart, the figures by the playhead, the colors on the path and "Slow it down for every seat" all go by them.

It's proved that every seat is reported on, and is flagged if, and only if, its measured speed or angle is over the limit in some frame. Each of the two reasons is given just when it applies, and a seat's peak is the greatest of its own figures. The measuring is only tested, against a model that tries the whole title, half a degree at a time.

## The other rules

### Seats

**Speed is measured from each frame to the next.** So turning, growing or shrinking on the spot counts as moving, and a title can be too fast even in a hold. A part that's below the rim isn't drawn, but is still measured.

**The viewing range is a cone** around a seat's resting gaze. Every seat faces the front, and looks above level by its recline. The starting limits, 15°/s and 70°, are a guess and not a standard.

**The floor has no rake of its own.** It matches the dome, with every eye 1.2 m below the plane of the rim. So tilt changes where people look, and not how fast the title seems. Nobody's head blocks the view.

**Each row of the table sums up its own seats.** It's proved that each row has a summary, which counts its flagged seats, gives their greatest speed and angle, names a seat that has that speed, and marks just the frames that trouble one of them. It's checked on every call that there's a report for each seat, in order, and that they have the same number of frames.

**"Slow it down for every seat" lengthens the show until it's too fast for no seat, if it can.** It changes only the duration, so holds and cues stay. It never shortens a show, even if a shorter one would do. Near the zenith, a longer show has time for a turn that a shorter one cuts off, so a still longer duration may flag seats again. When it refuses, it suggests moving a cue if there is one, and a smaller change of width if the two widths differ.

It's proved that it picks the first duration, from the show's own up to 60 seconds, that it measures as too fast for no seat, and refuses only if there's none. That it measures the same title and motion as the flags do is only tested.

### Upright and the zenith

**Upright has two meanings.** For an audience facing front, the title sails overhead without turning. That's upright for someone at the dome's center who turns to it from 20° above the front of the rim, whatever the theater. A *level* title, which is level with the rim, turns round as it passes the zenith.

**The title is upright wherever the turn limit lets it be.** A frame's *lean* is the angle from the title's top to upright, from 0° to 180°, and a level title that's exactly at the zenith has none. The limit comes first, and the title doesn't skip whole turns. So on a fast path, or one that circles the zenith, it can lean or spin for the whole show, and be upside down in a hold long before the fast turn.

It's proved that if staying upright never takes a faster roll than the limit, the title starts and ends upright, and in between leans by no more than half a second of the fastest roll that's needed. Otherwise, a frame that's far enough from the fast turn leans by no more than half a second's roll at the limit, and not at all if it's the first or the last. Far enough means that the limit leaves time for all the turning between that frame and any other, whole turns included. Nothing limits the lean in the other frames. Which rotation is upright is only tested, as is that the lean is really about half of those bounds.

**The page says so whenever the title leans by more than 15°.** The notice is under the playhead, whichever kind of setting is open, and gives only the time of the greatest lean. It flags no seat, and doesn't stop an export. It's proved that there's a notice if, and only if, some frame leans that far, and that it gives the greatest lean, to the nearest degree, and one frame that has it.

**A level title makes no needless turn at the zenith.** One that goes out and comes back along the same line, with time to turn, ends with the rotation that it began with.

- A path *crosses* the zenith if it goes through it, to within a thousandth of a degree, and the points on either side make a bend of at most 40° there. At each crossing, the title turns the opposite way from the crossing before.
- The first crossing takes the shorter way. If the two are equal, it goes clockwise, or by way of a rotation of 0 if a frame falls exactly on the zenith outside a hold.
- A sharper corner or a near miss takes the shorter way, so a lap round the zenith is a whole turn.
- Frames can cut across a near miss on the way out but not on the way back. So if a path's points are the same backward, any whole turn that's left over is taken out at its sharpest turn, even if the path crosses once or never.
- A turn has no jolt, and is centered on the zenith. If the title stops there in mid-path, the turn is centered on the hold, or on the whole stay if it stops twice in a row.
- Starting or ending at the zenith never by itself turns the title, at either pacing. It has the rotation that it leaves or arrives with, so if it goes out from there and back on a curved line, its two ends can differ a little. If it never leaves, its rotation is 0. The azimuth that's typed for the zenith makes no difference.

It's proved that choosing the way round only ever changes upright by whole turns, and changes nothing if staying upright is within the turn limit. The rest of this rule is only tested.

### Stops and timing

**The title is exactly at a stop in every frame of its hold, and arrives in the frame nearest its cue.**

- Stops cut the path into *moves*, and don't change its shape. The duration includes the holds. The first point's hold starts the show, and the last point's ends it.
- The start, the cues and the end are fixed times. Between two of them, after taking out the holds, each move gets one second. The moves share the rest in proportion to their lengths, or equally if none has any.
- Each arrival and departure goes to the nearest frame, or to the later of two that are as near. The show's end is its last frame.
- "Ease in and out" eases each move. "Steady" keeps one speed within a move, but slows evenly to rest over the last second before a stop, and speeds up evenly over the first second after one. In a move of under two seconds, each of those takes half the move.
- A hold fixes where the title is, and not its rotation or its width. The rules for the roll, upright and the notice apply in a hold too, so a turn can run on into one or begin before it ends, and a title that arrives leaning goes on coming upright.

It's proved that the title is exactly at each stop from its arrival to its departure, that it arrives within half a frame of any cue, and that it stays for its hold to within a frame. It's also proved that a hold at an end starts or ends the show, and that rounding takes at most one frame from a move's second. Where the title is between stops is only tested. That covers how the moves share the time, the pacing, and that it reaches and leaves a stop on time and without a jump.

**No move is left less than a second.** A change or a file that would do that is refused with the reason. That goes by the times as typed, whatever the frame rate. It's proved that holds and cues are found not to fit if, and only if, two fixed times are too close for the holds between them and a second for each move. Whenever a show is made, changed or read, it's checked that it fits, and that only a stop between the ends has a cue.

**A hold and a cue stay with their point** when it's dragged, typed, nudged or slid, and when other points come or go. A cue is cleared if its point ceases to be a stop between the two ends. A new point has neither, and drawing a new path clears them all.

### Growing and shrinking

**A title that grows or shrinks goes evenly from its Width to its End width.** The switch "Grow or shrink" gives it an End width, which begins equal to Width, is independent of it from then on, and is forgotten when the switch is turned off. The width changes by the same amount in every frame, whatever the pacing, and during holds too. The title keeps the proportions that it would have at the larger width. With the switch on, each exported record ends with `width`, and the figures by the playhead include it.

It's proved that the records have a width if, and only if, the switch is on. It's exactly Width in the first and End width in the last, is never outside them, and is within half a thousandth of a degree of the straight line between them. That the pictures and the seats' figures use that width is only tested.

**Growing never changes the title's direction or rotation.** That's proved of every other exported column, and of the direction and top that are handed on for drawing and measuring.

### Editing and saving

All of these rules are only tested.

**Both pictures stay still from a press to its release,** so a point lands where it's aimed. They're fixed in the window for that long, whatever else changes. Nor does the page scroll back when it gets shorter, as when the lean notice goes. It leaves that room blank until it's scrolled out of sight.

**Any change in mid-drag abandons the drag first,** and a point that was being pulled out of the line goes with it. Undo takes back only the drag, and an arrow key does nothing until the release.

**A dragged point or a stroke that comes near the zenith snaps to it.** Near means about 2° in the projection frame, and the same few pixels from a seat, which is nearer 1°. Such a stroke has a point exactly on the zenith, and no drawn point is that near without being on it. A point that's typed, nudged or slid doesn't snap, and a level title does turn for a near miss.

**Drawing keeps only a stroke's ends and the zenith.** Between those, its points are evenly spaced, at most 28° apart unless that would take more than 24 of them. So other corners and small loops are smoothed away.

**Sliding against the rim changes a path's shape,** since a point that would go below the rim stays on it. Once it's been let go, sliding back doesn't mend it, though Undo does.

**A stop can be dragged from under the title.** When the show is paused in a hold, the letters are drawn over the points, and that stop is only outlined.

**A field that refuses an entry says what it takes.** A refusal changes nothing, and leaves nothing to undo. Holds and cues are in seconds, to a tenth, and a finer one is refused and not rounded.

**Escape is the only shortcut that works in a text field,** even in a Cue that can't be typed in, so no key there removes a point.

**The show is kept in the browser, and is the same in every tab.** Save and Open move it as a file, and a file that breaks a limit isn't opened. Those, Undo and reloading all cover the holds, the cues and the two widths. That the show outlasts a crash of the browser has only been tried by hand.

**Undo takes back up to 200 changes,** until the page is reloaded or another tab changes the show. The last 10 shows that an example or a file has replaced are under Examples, as "Your earlier shows". A path that's been drawn over isn't kept there, so only Undo brings it back.

### Limits

A show has 2 to 24 points, and lasts 2 to 60 whole seconds at 24, 30 or 60 frames a second. Its title has up to 40 characters, and each of its two widths is from 10° to 90°. Letters are placed one by one from left to right, so scripts that join or run from right to left aren't drawn correctly, and aren't needed. A file of more than 1,000,000 bytes isn't opened.

## The code

| In site/src | What's there |
|-|-|
| rules/ | These are plain functions, and have all of the claims. Their lemmas are in rules/proofs/. |
| rules/flight.stet | It has the settings of the motion, and gives the title's pose in each frame. Start here. |
| rules/sphere, curve, timetable, pacing | They say where the title is, and reshaping.stet has the ways to change its path. |
| rules/pose, upright, turning, lean | They say which way up it is. upright.stet has the turn at the zenith, step by step, and turning.stet has the turn limit. |
| rules/title, outline, theater, comfort, gauge, rows | They give the title's size, measure it from each seat, and flag the seats. |
| rules/show, examples, shelf, records | They have what's saved, the examples, the earlier shows and the export. |
| drawing/ | It has the two lenses, what's drawn through them, and what a drag does to the path. |
| state/editor, store, drag, points, refusals, files | They edit and keep the show. Every edit goes through `editor.change`, and refusals.stet says what each field takes. |
| state/analysis, playback, viewer, layout | They have what follows from the show, the playhead, the chosen seat, and what keeps the pictures still. |
| views/ | It has the markup, its styles and the page tests. |

A file's tests are beside it, and tests that span several files are named for their subject, as views/mid_drag.tests is. Their shared helpers are in rules/samples.tests and views/driver.tests. The digests in rules/pinned_exports.tests catch any change to an export.

The page uses Stet's look, data table, tabs, menus, dialog, toasts, tooltips, shortcuts, uploads, icons and undo. It leaves out three parts that might have fitted.

- It doesn't use extra/zoomable, because a drag on either picture edits the path, and so can't also pan.
- It doesn't use extra/panes, because the two pictures have fixed shapes and share one height.
- It doesn't use extra/sortable, because points are put in order on the dome, and not in a list.
