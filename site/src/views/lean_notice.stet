// Says so when the title leans too far from upright.
import ../state/analysis

pub view LeanNotice() {
  if analysis.lean_notice is some(notice) {
    seconds = F64(notice.frame) / F64(analysis.flight.frame_rate)
    <div id="lean" class="alert warning" role="status">
      "The title leans as much as {notice.degrees}° from upright, at {seconds.to_fixed(2)} s."
    </div>
  }
}
