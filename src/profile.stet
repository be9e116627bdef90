// Reads a survey's trials, in order of decline, for where the closest curve may lie.

import ./gauss_newton { Parameters }

// A curve, and the sum of its squared residuals.
pub data Trial { parameters: Parameters<F64>, squares: F64 }

pub fn is_dip(trials: [Trial], at: Size) -> Bool {
  require at < trials.size

  if trials.get(at - 1) is some(slower) and slower.squares <= trials[at].squares { return false }
  not (trials.get(at + 1) is some(faster) and faster.squares < trials[at].squares)
}

// Says whether a decline lies between a trial's neighbors, or past the trial where it has none.
pub fn surrounds(trials: [Trial], at: Size, decline: F64) -> Bool {
  require at < trials.size

  (at == 0 or trials[at - 1].parameters.decline < decline)
    and (at == trials.size - 1 or decline < trials[at + 1].parameters.decline)
}
