// The title's words, and the patch of dome that they cover.
import json { Json }
import unicode
import ./pose { Pose }
import ./sphere { Vector }

pub const min_width = 10
pub const max_width = 90

// In degrees, as seen from the center of the dome.
pub type Width = Int where min_width <= it <= max_width

pub const max_letters = 40

pub type Words = Text where it.char_count() <= max_letters, "must be at most 40 characters"

// With an `end_width`, the title grows or shrinks to that from `width`, over the whole show.
pub data Title { words: Words, width: Width = 40, end_width: Width? = none }
pub Title is Json

// `middle` goes from -1 at the title's left edge to 1 at its right, and so suits any width.
pub data Letter { text: Text, middle: F64 }

// A title of a letter or two would otherwise be as tall as it's wide.
const max_height = 16.0

// Roughly how wide a letter is for its height. The page sets each letter on the dome by itself.
fn advance(letter: Str) -> F64 {
  if " Iijl.,:;!'|".contains(letter) { return 0.42 }
  if "frt-()".contains(letter) { return 0.52 }
  if "MWmw".contains(letter) or letter.size > 2 { return 1.06 }
  if letter[0] is 'a'..='z' | '0'..='9' { 0.68 } else { 0.82 }
}

fn Title.total_advance(self) -> F64 { unicode.graphemes(@words).list().sum(advance) }

pub fn Title.grows_or_shrinks(self) -> Bool { @end_width is not none }

fn Title.last_width(self) -> Width { @end_width else @width }

fn Title.full_width(self) -> F64 { F64(max(@width, @last_width())) }

// The height at the larger of the two widths, which sets the title's proportions.
fn Title.full_height(self) -> F64 {
  if @words.is_empty() { max_height } else { min(@full_width() / @total_advance(), max_height) }
}

// An exact number of degrees. Rounding each frame's width would make slow growth jerky.
pub data Fraction { above: Int, below: Int }

pub fn Title.width_in(self, frame: Size, frame_count: Size) -> Fraction {
  require frame < frame_count, frame_count >= 2

  // It's Width in the first frame and End width in the last, and on a straight line between them.
  spec end = @end_width else @width
  claim result.below == frame_count - 1
  claim result.above == @width * (frame_count - 1 - frame) + end * frame
  claim min(@width, end) * result.below <= result.above <= max(@width, end) * result.below

  steps = frame_count - 1
  Fraction { above: @width * steps + (@last_width() - @width) * frame, below: steps }
}

pub fn Title.letters(self) -> List<Letter> {
  scale = 2.0 / @total_advance()
  var letters = List<Letter>(), edge = -1.0
  for text in unicode.graphemes(@words) {
    width = advance(text) * scale
    letters.push(Letter { text, middle: edge + width / 2.0 })
    edge += width
  }

  letters
}

// The title as it lies on the dome in one frame. Its half sizes are in degrees.
pub data Patch { center: Vector, right: Vector, up: Vector, half_width: F64, half_height: F64 }

// `poses` has to be the whole show's, since that's what the title grows over.
pub fn Title.patches(self, poses: [Pose]) -> List<Patch> {
  claim result.size == poses.size

  // Whatever its size, the title lies just as its pose says.
  claim every i, pose in poses {
    identical(result[i].center, pose.direction)
      and identical(result[i].right, pose.right())
      and identical(result[i].up, pose.up())
  }

  (full_width, full_height) = (@full_width(), @full_height())
  List.filled_by(poses.size, frame => {
    (pose, exact) = (poses[frame], @width_in(frame, poses.size))
    width = F64(exact.above) / F64(exact.below)
    Patch {
      center: pose.direction,
      right: pose.right(),
      up: pose.up(),
      half_width: width / 2.0,
      half_height: full_height * (width / full_width) / 2.0,
    }
  })
}

// The point that's so many degrees to the right of the title's center, and so many above it.
pub fn Patch.point(self, across: F64, above: F64) -> Vector {
  sphere.travel(sphere.travel(@center, @right, across), @up, above)
}
