// What follows from the show. Nothing here depends on the playhead, so playing costs little.
import ../rules/comfort { Track }
import ../rules/curve { Curve }
import ../rules/lean
import ../rules/rows
import ../rules/sphere
import ./editor

pub live flight = editor.show.flight
pub live title = editor.show.title
pub live theater = editor.show.theater
pub live limits = editor.show.limits

pub live path = Curve.through(@flight.places)
pub live holds = @flight.holds(@path)
pub live poses = @flight.poses()
pub live lean_notice = lean.notice(@poses, @flight.upright)
pub live letters = @title.letters()
pub live patches = @title.patches(@poses)
live track = Track(@patches, @flight.frame_rate)

pub live center_speed = @track.speed_from(sphere.center, @limits)
pub live reports = comfort.survey(@track, @theater, @limits)
pub live row_reports = rows.by_row(@reports, @theater)
