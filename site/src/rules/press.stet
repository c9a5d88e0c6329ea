// Tells a click from a drag, by how far the pointer goes sideways.

// A press is only a click until it has gone this far, on a fade's handle or on a song's bars.
pub const least_pixels_to_fade = 4.0
pub const least_pixels_to_keep = 5.0

// A press has slipped if it has moved, but not far enough. Once it's dragged it stays so, even if
// the pointer comes back.
pub type Stage = still | slipped | dragged

pub type Press { pub readonly start_x: F64, least_pixels: F64, pub readonly stage: Stage }

pub fn Press.new(start_x: F64, least_pixels: F64) -> Press {
  Press { start_x, least_pixels, stage: :still }
}

// Whether the pointer is too near to where it began for this to be a drag.
pub fn Press.is_near(self, x: F64) -> Bool { (x - @start_x).abs() < @least_pixels }

pub fn Press.moved_to(self, x: F64) -> Press {
  Press { ..self, stage: if @stage != :dragged and @is_near(x) { :slipped } else { :dragged } }
}
