// The title's words, and the patch of dome that they cover.
import json { Json }
import unicode
import ./flight { Pose }
import ./sphere { Vector }

// In degrees, as seen from the center of the dome.
pub type Width = Int where 10 <= it <= 90

pub const max_letters = 40

pub type Words = Text where it.char_count() <= max_letters, "must be at most 40 characters"

pub data Title { words: Words, width: Width = 40 }
pub Title is Json

// `middle` and `width` are in degrees, and `middle` is measured to the right of the title's center.
pub data Letter { text: Text, middle: F64, width: F64 }

// A title of a letter or two would otherwise be as tall as it's wide.
const max_height = 16.0

// Roughly how wide a letter is for its height. The page sets each letter on the dome by itself.
fn advance(letter: Str) -> F64 {
  if " Iijl.,:;!'|".contains(letter) { return 0.42 }
  if "frt-()".contains(letter) { return 0.52 }
  if "MWmw".contains(letter) or letter.size > 2 { return 1.06 }
  if letter[0] is 'a'..='z' | '0'..='9' { 0.68 } else { 0.82 }
}

fn Title.total_advance(self) -> F64 { unicode.graphemes(@words).list().sum(advance) }

pub fn Title.height(self) -> F64 {
  if @words.is_empty() { max_height } else { min(F64(@width) / @total_advance(), max_height) }
}

pub fn Title.letters(self) -> List<Letter> {
  scale = F64(@width) / @total_advance()
  var letters = List<Letter>(), edge = -F64(@width) / 2.0
  for text in unicode.graphemes(@words) {
    width = advance(text) * scale
    letters.push(Letter { text, middle: edge + width / 2.0, width })
    edge += width
  }

  letters
}

// The title as it lies on the dome in one frame. Its half sizes are in degrees.
pub data Patch { center: Vector, right: Vector, up: Vector, half_width: F64, half_height: F64 }

pub fn Title.patches(self, poses: [Pose]) -> List<Patch> {
  claim result.size == poses.size

  (half_width, half_height) = (F64(@width) / 2.0, @height() / 2.0)
  poses.map(pose => Patch {
    center: pose.direction,
    right: pose.right(),
    up: pose.up(),
    half_width,
    half_height,
  })
}

// The point that's so many degrees to the right of the title's center, and so many above it.
pub fn Patch.point(self, across: F64, above: F64) -> Vector {
  sphere.travel(sphere.travel(@center, @right, across), @up, above)
}
