// What a loop's size says about it. These are the tests of width and opening that the searches
// share. An `opening` is the length of the line that it takes to close the loop.
import ./measures { min_width, widest_path }

pub data Extent { area: F64, perimeter: F64 }

// Returns the short side of a rectangle with this area and perimeter.
pub fn Extent.width(self) -> F64 {
  square_side = @perimeter / 4
  square_side - max(square_side * square_side - @area, 0).sqrt()
}

// This is the least that's exported as a field, so the searches for a lap ask no more.
pub fn Extent.could_be_field(self, min_area: F64) -> Bool {
  @area >= min_area and @width() >= min_width
}

// Tests whether there's surely ground inside, and not just the drift between two passes. That takes
// more than being a field does, since it's held against a walk that has another lap.
pub fn Extent.is_wider_than_path(self) -> Bool { @width() > widest_path }

// Tests whether this is only a path, beside that lap. If the lap is a thin strip itself, then less
// width counts as ground.
pub fn Extent.is_sliver_beside(self, lap: Extent) -> Bool {
  @width() <= min(widest_path, lap.width() / 2)
}

// A bend in a road is always open by more than half of its width.
pub fn Extent.is_nearly_closed(self, opening: F64) -> Bool { opening <= @width() / 2 }

// A line that spans more than this share of a field's width stands for a whole side.
pub const side_share = 0.75

// Returns the most that an exported lap may be open by, whatever gap is allowed. On a strip, even a
// short line can stand for a whole side, and the strip may go on beyond it.
pub fn Extent.widest_opening(self) -> F64 { max(side_share * @width(), widest_path) }

// A plot is ground that a walk has to account for. It's no path and no bend in the road, but it may
// be as open as a lap that's exported.
pub fn Extent.is_plot(self, opening: F64, max_gap: F64) -> Bool {
  @is_wider_than_path()
    and (@is_nearly_closed(opening) or opening <= min(max_gap, @widest_opening()))
}

// Returns the most ground that just going around a corner encloses, with this opening. A right
// angle gives up to a quarter of the opening's square, and the rest allows for a sharper one.
pub fn corner_area(opening: F64) -> F64 { opening * opening / 3 }
