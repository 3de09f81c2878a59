// Says so when the title leans too far from upright.
import ../state/analysis

pub view LeanNotice() {
  if analysis.lean_notice is some(notice) {
    seconds = analysis.flight.time_of(notice.frame)
    <div id="lean" class="alert warning" role="status">
      "The title leans as much as {notice.degrees}° from upright, at {seconds.to_fixed(2)} s."
    </div>
  }
}
