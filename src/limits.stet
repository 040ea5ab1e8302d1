// How hard the user allows a maze to be.
import ./board { Grid, Length, max_length }
import ./wander { Wander, most_shown }

pub type JumpCount = Int where 1 <= it <= 99
pub type Longest = Int where 2 <= it <= max_length

// A larger wander has no figure that a limit could be compared with.
pub type MostWander = Int where 1 <= it <= most_shown

// Both ends are included.
pub data JumpRange { fewest: JumpCount, most: JumpCount } where fewest <= most

pub JumpRange is Shown {
  fn text(self) -> Text {
    if @fewest == @most { "{@fewest}" } else { "{@fewest}-{@most}" }
  }
}

pub JumpRange is FromText {
  misfit = "has to be a number from 1 to 99, or a range from low to high, such as 5-7"

  fn read(text: Str) -> JumpRange? {
    (first, last) = text.cut('-')
    fewest = try JumpCount.of(try first.to_int())
    most = try JumpCount.of(try (last else first).to_int())
    if fewest <= most { JumpRange { fewest, most } } else { none }
  }
}

// A limit that wasn't given is none.
pub data Limits { jumps: JumpRange? = none, longest: Longest? = none, wander: MostWander? = none }

pub const no_limits = Limits {}

pub fn Limits.largest_number(self) -> Length { @longest else max_length }

// How many jumps too few or too many a route has.
pub fn Limits.jumps_off(self, count: Size) -> Size {
  range = @jumps else return 0
  max(max(range.fewest - count, count - range.most), 0)
}

pub fn Limits.allows_wander(self, figure: Wander) -> Bool {
  most = @wander else return true
  figure is :about(jumps) and jumps <= most
}

// No maze has fewer jumps, as fewest_jumps.stet proves.
pub fn Limits.jumps_needed(self, grid: Grid) -> Size {
  crossing = @jumps_to_cross(grid)
  if grid.rows == grid.columns and crossing == 2 { 3 } else { crossing }
}

// The jumps that it takes to get down and across, if each is as long as it may be.
pub fn Limits.jumps_to_cross(self, grid: Grid) -> Size {
  (grid.rows - 1).ceil_div(@largest_number()) + (grid.columns - 1).ceil_div(@largest_number())
}
