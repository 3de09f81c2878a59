# Paths Across the Dome

Motion that looks gentle on a monitor can whip over an audience's heads in a planetarium. On this page you drag a title's path over the dome, and see its speed and shape in the fisheye projection frame and from any seat of a tilted theater. It runs in the browser, with no server.

It's written in Stet, whose pages are experimental. It has only been tried in Chromium.

    stet run --watch    # serves it at http://127.0.0.1:8080, and needs Node 22.15 or later
    stet prove          # proves the claims
    stet test           # runs the tests
    stet release        # writes the site to site/dist

## Using it

1. **Shape the path** in either picture. Drag a point, drag the line to bend it, slide the whole path, or draw a new one. A point can also be typed in, or nudged with the arrow keys.
2. **Pick a seat** on the plan, and press Play. The path turns orange where the title is too fast for that seat, and has a violet band where it's out of range. The table gives each row's worst figures.
3. **Set** the title, its motion, the theater and the limits of comfort.
4. **Export** the frames as CSV or JSON. The dialog explains each column.

The show is kept in the browser. Save and Open move it as a file, and Undo takes back up to 200 changes until the page is reloaded.

## The rules that it keeps

**Passing overhead never flips the title.**
- Proved: from one exported record to the next, the rotation changes by no more than the turn limit allows, and by less than 4° whatever the settings.
- Only tested: that the title's direction and its top move smoothly on the sphere, that it ends up upright, and that a turn is centered on the zenith and has no jolt.

**Starting or ending at the zenith never by itself turns the title.**
- One that's level with the rim keeps the rotation that it arrives with, or already has the one that it leaves with, at either pacing. If it stays at the zenith for the whole show, its rotation is 0. The azimuth that's typed for a point at the zenith makes no difference.
- All of that is only tested, on generated paths that start, end, pause or turn back there.

**The export has exactly one record for each frame.**
- Proved: there are as many records as the seconds times the frame rate, numbered in order from 0.
- Only tested: the figures in each record, and that the CSV and JSON files read back as those records.

**A seat is flagged whenever any part of the title is too fast for it or leaves its viewing range.**
- A seat's speed is that of the title's fastest part, anywhere within its outline, and its angle is that of the furthest part. Before they're rounded up for showing, a speed is right to within 2%, and an angle of up to 120° to within half a degree. That goes for every width, seat and theater. The plan, the table, the chart, the figures by the playhead, the colors on the path and "Slow it down for every seat" all go by these figures.
- Proved: every seat is reported on, and it's flagged if, and only if, the speed or the angle that's measured from it is over the limit in some frame.
- Only tested: that accuracy, against a slow calculation that tries the whole title half a degree at a time, and which of the two reasons is given.

Everything else is only tested, including the curve, the two projections, dragging, saving and all that the page draws. The page tests read back the figures, the plan, the table, the chart and the dome's drawings.

## What it assumes

The brief leaves these open, and this is what the page does.

- **Speed is measured from each frame to the next,** for every part of the title, so turning on the spot counts as moving. A part that's below the rim isn't drawn, but is still measured.
- **The viewing range is a cone** around a seat's resting gaze. Every seat faces the front, and looks above level by its recline. A figure that equals its limit passes, and figures are rounded up. The starting limits, 15°/s and 70°, are a guess and not a standard.
- **The floor is raked to match the dome,** with every eye 1.2 m below the plane of the rim. So tilt changes where people look, and not how fast the title seems. Nobody's head blocks the view.
- **Upright has two meanings.** For an audience facing front, the title sails overhead without turning. Level with the rim, it turns round as it passes the zenith. The turn limit comes first, so on a fast path, or one that circles the zenith, the title can lean for a long time.
- **Rotation is measured in the projection frame,** since a roll from the horizon has no meaning at the zenith. The exported azimuth does jump there, as any azimuth must.
- **A show** has 2 to 24 points and up to 40 characters, and lasts 2 to 60 whole seconds at 24, 30 or 60 frames a second. Letters are placed one by one from left to right, so scripts that join or run from right to left aren't drawn correctly.

## The code

| In site/src | What's there |
|-|-|
| rules/ | The sphere, the curve, the title's poses, the theater, the measuring, the flags and the export. The claims are all here. |
| drawing/ | The two lenses, what's drawn through them, and what a drag does. |
| state/ | The show and its history, the playhead and the chosen seat. |
| views/ | The markup, its styles and the page tests. |

The seats are measured in WebAssembly, which keeps dragging smooth, so a host's content policy has to allow `'wasm-unsafe-eval'`, as the one that's built with the site does.

The page uses Stet's look, data table, tabs, menus, dialog, toasts, tooltips, shortcuts, uploads, icons and undo. It leaves out three parts that might have fitted:
- extra/zoomable, because a drag on either picture edits the path, and so can't also pan.
- extra/panes, because the two pictures have fixed shapes and share one height.
- extra/sortable, because points are put in order on the dome, and not in a list.
