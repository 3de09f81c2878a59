// Where the designer is sitting, and which way they're looking.
import ../drawing/lens { following, resting }
import ../rules/theater { Seat }
import ./analysis
import ./drag
import ./playback

var chosen = Seat { row: 1, column: 3 }
pub var is_following = false

pub live seat = analysis.theater.nearest_seat(@chosen.row, @chosen.column)

pub live report =
  analysis.reports.first_where(it => it.seat == @seat) else panic("every seat has a report")

pub live eye = analysis.theater.eye(@seat)
pub live gaze = analysis.theater.gaze()

// The view holds still while it's dragged in, or following the title would chase the pointer.
pub live seat_lens = if drag.current is some(it) and it.gesture.lens is :seat(_) {
  it.gesture.lens
} else if @is_following {
  following(@eye, @gaze, analysis.poses[playback.frame].direction)
} else {
  resting(@eye, @gaze)
}

pub fn sit(row: Int, column: Int) { @chosen = analysis.theater.nearest_seat(row, column) }

pub fn follow(is_on: Bool) { @is_following = is_on }
