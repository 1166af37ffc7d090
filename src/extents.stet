// How large and how wide a loop is.

pub data Extent { area: F64, perimeter: F64 }

// Returns the short side of a rectangle with this area and perimeter.
pub fn Extent.width(self) -> F64 {
  square_side = @perimeter / 4
  square_side - max(square_side * square_side - @area, 0).sqrt()
}
