// Something that's measured in every frame, and the limit that it should stay within.

// The frames from `first` to `last`, with both included.
pub data Span { first: Size, last: Size }

pub spec fn covers(spans: [Span], frame: Int) -> Bool {
  any span in spans { span.first <= frame <= span.last }
}

pub type Gauge {
  pub readonly values: List<F64>,
  pub readonly limit: F64,
  pub readonly peak: F64,
  pub readonly is_exceeded: Bool,
}
  claim @is_exceeded == (any value in @values { not (value <= @limit) })
  claim is_peak(@peak, @values)

// The greatest of the values, or 0 if none is greater. If any isn't a number, nor is the peak.
spec fn is_peak(peak: F64, values: [F64]) -> Bool {
  if any value in values { value.is_nan() } {
    peak.is_nan()
  } else {
    peak >= 0.0
      and (every value in values { value <= peak })
      and (peak == 0.0 or any value in values { value == peak })
  }
}

pub fn Gauge.new(take values: List<F64>, limit: F64) -> Gauge {
  claim identical(result.values, old values) and identical(result.limit, limit)

  // The peak that's shown never contradicts the flag.
  claim if limit >= 0.0 { result.is_exceeded == not (result.peak <= limit) }

  var peak = 0.0
  for value in values { peak = max(peak, value) }

  is_exceeded = not values.all(value => value <= limit)
  Gauge { values, limit, peak, is_exceeded }
}

// A value that isn't a number counts as over the limit, so that a fault can't pass for comfort.
pub fn Gauge.is_over(self, frame: Size) -> Bool { not (@values[frame] <= @limit) }

pub fn Gauge.spans(self) -> List<Span> {
  claim result.is_empty() == not @is_exceeded
  claim every span in result { span.first <= span.last < @values.size }
  claim every frame, value in @values { covers(result, frame) == not (value <= @limit) }

  spans_of(List.filled_by(@values.size, frame => @is_over(frame)))
}

// Gathers the marked frames into runs.
pub fn spans_of(marks: [Bool]) -> List<Span> {
  claim every span in result { span.first <= span.last < marks.size }
  claim every frame in 0..marks.size {
    marks[frame] == (any span in result { span.first <= frame <= span.last })
  }

  var spans = List<Span>(), first = 0
  for frame, is_marked in marks {
    invariant 0 <= first <= frame and (first == frame or (frame < marks.size and marks[frame]))
    invariant every i in first..frame { marks[i] }
    invariant every span in spans { span.first <= span.last < first }
    invariant every i in 0..first {
      marks[i] == (any span in spans { span.first <= i <= span.last })
    }

    if not is_marked {
      first = frame + 1
    } else if frame + 1 == marks.size or not marks[frame + 1] {
      spans.push(Span { first, last: frame })
      first = frame + 1
    }
  }

  spans
}

// Figures are rounded up, so that one that's over its limit is never shown as equal to it.
pub fn rounded_up(value: F64) -> Text { ((value * 10.0).ceil() / 10.0).to_fixed(1) }
