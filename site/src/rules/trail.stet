// The shape of the drawn trail, in percentages of its picture. Progress goes from 0 to 1 with the
// distance covered. How far right a point lies is how far it is from home, and the bends are
// scenery.
import math { tau }

const home_x = 9.0
const turn_x = 91.0
const half_gap = 8.0
const points_per_trip = 1000.0

pub data Point { x: F64, y: F64 }

pub fn point(progress: F64) -> Point {
  away = 1.0 - (2.0 * progress - 1.0).abs()
  middle = 70.0 + 6.0 * (away * tau * 1.4 + 1.0).sin()

  // The way out lies above the way back, and the gap between them closes at both ends.
  gap = half_gap * max(0.0, 1.0 - (2.0 * away - 1.0).abs().pow(24.0)).sqrt()
  Point {
    x: home_x + (turn_x - home_x) * away,
    y: if progress < 0.5 { middle - gap } else { middle + gap },
  }
}

// An SVG path along the trail.
pub fn path(from: F64, to: F64) -> Text {
  steps = ((to - from) * points_per_trip).to_int_clamped(1, 1000)
  var drawn = "M"
  for step in 0..=steps {
    at = point(from + (to - from) * F64(step) / F64(steps))
    drawn.add(" {at.x.to_fixed(2)},{at.y.to_fixed(2)}")
  }

  drawn
}
