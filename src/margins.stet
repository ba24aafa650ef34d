// The margins above the plot and to its left, which show the same things.
import ./canvas { Rect }
import ./font

// The room that each margin has, in pixels.
pub const size = 88

pub type Edge = top | left

pub fn Edge.direction(self) -> font.Direction {
  if self == :top { :right } else { :up }
}

// A strip that runs beside the plot. `gap` is its distance from the plot.
pub data Lane { gap: Size, thickness: Size }

// The part of a lane that's beside the plot's pixels from `start` up to `end`.
pub fn Edge.area(self, lane: Lane, start: Int, end: Int) -> Rect {
  along = size + start
  across = size - lane.gap - lane.thickness
  match self {
    :top => Rect { left: along, top: across, width: end - start, height: lane.thickness }
    :left => Rect { left: across, top: along, width: lane.thickness, height: end - start }
  }
}
