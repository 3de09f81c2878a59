// The two ways of flattening the dome into a picture, and of getting back from one to the dome.
import vectors { vec2 }
import ../rules/sphere { Vector }

// A position in a picture, from its top left corner.
pub type Spot = vectors.Vec2<F64>

// A seat's view is stereographic, which keeps small shapes true across a very wide view.
pub data Camera { eye: Vector, forward: Vector, up: Vector, center: Spot, scale: F64 }

// The fisheye is the projection frame: equidistant, with the front of the dome at the bottom.
pub type Lens = fisheye | seat(Camera)

const frame_center: Spot = vec2(240.0, 240.0)
const frame_radius = 216.0

// The view of someone who's sitting back. It takes in about 175° from side to side.
pub fn resting(eye: Vector, gaze: Vector) -> Lens {
  up = sphere.right.cross(gaze)
  :seat(Camera { eye, forward: gaze, up, center: vec2(360.0, 290.0), scale: 380.0 })
}

// The closer view of someone who has turned their head from `gaze` to a point on the dome.
pub fn following(eye: Vector, gaze: Vector, point: Vector) -> Lens {
  forward = (point - eye).normalize_or_zero()
  up = sphere.carry(sphere.right.cross(gaze), gaze, forward)
  :seat(Camera { eye, forward, up, center: vec2(360.0, 240.0), scale: 700.0 })
}

pub fn Lens.size(self) -> Spot {
  if self is :fisheye { vec2(480.0, 480.0) } else { vec2(720.0, 480.0) }
}

pub fn Lens.project(self, point: Vector) -> Spot {
  match self {
    :fisheye => {
      distance = frame_radius * (1.0 - sphere.elevation_of(point) / 90.0)
      frame_center + point.xy().normalize_or_zero() * distance
    }
    :seat(camera) => {
      sight = (point - camera.eye).normalize_or_zero()
      stretch = camera.scale / max(1.0 + sight.dot(camera.forward), 1e-3)
      camera.center + vec2(sight.dot(camera.right()), -sight.dot(camera.up)) * stretch
    }
  }
}

// The point of the dome that's drawn at a spot. A spot that's off the dome gives one on its rim.
pub fn Lens.point_at(self, spot: Spot) -> Vector {
  match self {
    :fisheye => {
      offset = spot - frame_center
      elevation = 90.0 * max(1.0 - offset.length() / frame_radius, 0.0)
      sphere.direction(offset.x.atan2(offset.y).to_degrees(), elevation)
    }
    :seat(camera) => {
      flat = (spot - camera.center) / camera.scale
      sideways = camera.right() * flat.x - camera.up * flat.y
      sight = sideways * 2.0 + camera.forward * (1.0 - flat.length_squared())
      sphere.onto_dome(sphere.seen_from(camera.eye, sight.normalize_or_zero()))
    }
  }
}

fn Camera.right(self) -> Vector { @forward.cross(@up) }
