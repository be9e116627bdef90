// Reads a survey's trials, in order of decline, for where the closest curve may lie.
//
// Gap `at` is the one between trials `at` and `at + 1`.

import ./curves { Trial }
import ./tolerance { Tolerance }

// The first gap's curvature is only seen from one side, so it's never trusted over a wider one.
const widest_first_gap = 0.25

// A gap is judged by the curvatures at this many trials around it. With only its own two, a bottom
// that has two minima could pass for a parabola's.
const curvature_count = 4

pub fn is_dip(trials: [Trial], at: Size) -> Bool {
  require at < trials.size

  if trials.get(at - 1) is some(slower) and slower.squares <= trials[at].squares { return false }
  not (trials.get(at + 1) is some(faster) and faster.squares < trials[at].squares)
}

// Says whether a trial is no different from the fastest, so that only rounding can make it a dip.
pub fn is_on_plateau(trials: [Trial], at: Size, tolerance: Tolerance) -> Bool {
  require at < trials.size

  tolerance.is_level(trials[at].squares, trials[trials.size - 1].squares)
}

// Says whether a decline lies between a trial's neighbors, or past the trial where it has none.
pub fn surrounds(trials: [Trial], at: Size, decline: F64) -> Bool {
  require at < trials.size

  (at == 0 or trials[at - 1].parameters.decline < decline)
    and (at == trials.size - 1 or decline < trials[at + 1].parameters.decline)
}

// Estimates how low the squares could go in a gap, if they bend twice as sharply there as anywhere
// near it.
pub fn bottom(trials: [Trial], at: Size) -> F64 {
  require at < trials.size - 1

  width = trials[at + 1].position - trials[at].position
  sag = 2.0 * curvatures_near(trials, at).sharpest * width * width / 8.0
  max(min(trials[at].squares, trials[at + 1].squares) - sag, 0.0)
}

// Estimates how low the squares could go on either side of a trial.
pub fn bottom_around(trials: [Trial], at: Size) -> F64 {
  require at < trials.size

  var lowest = trials[at].squares
  for gap in max(at - 1, 0)..min(at + 1, trials.size - 1) {
    lowest = min(lowest, bottom(trials, gap))
  }

  lowest
}

// Says whether the squares roughly follow one parabola around a gap. They then have one minimum
// there at most, and it shows as a dip.
pub fn is_in_bowl(trials: [Trial], at: Size) -> Bool {
  require at < trials.size - 1

  if at == 0 and trials[1].position > widest_first_gap { return false }
  curvatures = curvatures_near(trials, at)
  curvatures.sharpest <= 2.0 * curvatures.least
}

// A new trial in gap `at` also changes the curvatures near the gaps before it. The first gap looks
// furthest ahead, since all of its curvatures are on one side.
pub fn first_gap_changed_by_halving(at: Size) -> Size { max(at - curvature_count, 0) }

// `least` has its sign, and `sharpest` is a size.
data Curvatures { least: F64, sharpest: F64 }

// Takes the second derivative of the squares at the trials around a gap.
fn curvatures_near(trials: [Trial], at: Size) -> Curvatures {
  var least = F64.infinity(), sharpest = 0.0
  first = max(at - 1, 1)
  for middle in first..min(first + curvature_count, trials.size - 1) {
    turn = slope(trials[middle], trials[middle + 1]) - slope(trials[middle - 1], trials[middle])
    curvature = 2.0 * turn / (trials[middle + 1].position - trials[middle - 1].position)
    least = min(least, curvature)
    sharpest = max(sharpest, curvature.abs())
  }

  Curvatures { least, sharpest }
}

fn slope(from: Trial, to: Trial) -> F64 {
  (to.squares - from.squares) / (to.position - from.position)
}
