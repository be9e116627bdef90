// Which differences between two curves are real, and which are only rounding.
//
// The amounts here assume that the largest reading is about 1.

// A gain can't be told from rounding, if it lowers the root mean square of the residuals by no more
// than this fraction of it plus this amount.
pub const relative_tolerance = 1e-11
const absolute_tolerance = 1e-14

// Residuals that are a smaller fraction of the readings than this are rounding, and all score the
// same. Otherwise a perfect fit would score minus infinity, and luck would rank two of them.
const smallest_scatter = 1e-12

// Compares sums of squared residuals, over the same samples.
pub data Tolerance {
  sample_count: Size,
  // How far a reading may be off just from having been a float. Only a totalizer that started far
  // from zero has much of this.
  reading_rounding: F64,
}

// Returns the scatter at or under which a fit is perfect, which is the score's floor. A search goes
// on below it, and only stops at the readings' own rounding.
pub fn perfect_scatter(reading_rounding: F64) -> F64 { max(smallest_scatter, reading_rounding) }

// A loss is a negligible gain too, and so is any gain on residuals that are only the readings'
// rounding.
pub fn Tolerance.is_negligible_gain(self, squares_before: F64, squares_after: F64) -> Bool {
  count = F64(@sample_count)
  before = (squares_before / count).sqrt()
  after = (squares_after / count).sqrt()
  before <= @reading_rounding or before - after <= relative_tolerance * before + absolute_tolerance
}

// A sum that isn't a number is neither closer nor farther, so that it ends a search.
pub fn Tolerance.is_closer(self, squares: F64, other_squares: F64) -> Bool {
  squares < other_squares and not @is_negligible_gain(other_squares, squares)
}

pub fn Tolerance.is_level(self, squares: F64, other_squares: F64) -> Bool {
  not @is_closer(squares, other_squares) and not @is_closer(other_squares, squares)
}
