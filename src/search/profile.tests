import ./curves { Parameters }

// Returns trials at even steps from 0.
fn trials_of(count: Size, step: F64, squares_at: fn(F64) -> F64) -> List<Trial> {
  List.filled_by(count, i => {
    position = step * F64(i)
    parameters = Parameters { flux: 1.0, decline: position.expm1(), volume: 0.0 }
    Trial { parameters, squares: squares_at(position), position }
  })
}

// A false bowl hides a minimum, and a missed one costs every ordinary run time.
test "a parabola is a bowl, but two minima in one gap aren't, though they bend alike at its ends" {
  expect is_in_bowl(trials_of(10, 1.0, x => 1.0 + (x - 4.5).powi(2)), 4)
  expect not is_in_bowl(trials_of(10, 1.0, x => 1.0 + ((x - 4.5).powi(2) - 0.1).powi(2)), 4)
}

test "the first gap is only in a bowl once it's narrow" {
  expect not is_in_bowl(trials_of(10, 0.4, x => 1.0 + x * x), 0)
  expect is_in_bowl(trials_of(10, 0.2, x => 1.0 + x * x), 0)
}

test "a gap's bottom is under a parabola's minimum in it, and over that minimum well away from it" {
  center = 4.0 + 0.1 * F64(each(0..=10))
  trials = trials_of(10, 1.0, x => 5.0 + (x - center).powi(2))
  expect bottom(trials, 4) < 5.0 and bottom_around(trials, each(4, 5)) < 5.0
  expect bottom(trials, 2) > 5.0 and bottom(trials, 6) > 5.0
}

test "halving a gap changes none of the earlier gaps that a survey doesn't look at again" {
  at = each(0..11)
  trials = trials_of(12, 1.0, x => 500.0 + x * x)
  var halved = copy trials
  halved.insert(at + 1, Trial { ..trials[at], position: F64(at) + 0.5, squares: 400.0 })
  unchanged = first_gap_changed_by_halving(at)
  expect List.filled_by(unchanged, gap => bottom(halved, gap))
    == List.filled_by(unchanged, gap => bottom(trials, gap))
}
