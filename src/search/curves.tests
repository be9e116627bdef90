// The tests of the search's steps share these.

pub fn samples_of(law: SingleLaw, quantity: Quantity, truth: Parameters<F64>) -> List<Sample> {
  problem = Problem { law, quantity, samples: [] }
  List
    .filled_by(41, i => F64(i) / 40.0)
    .map(time => Sample { time, reading: problem.predict(truth, Sample { time, reading: 0.0 }) })
}

pub fn evenly_spaced(readings: [F64]) -> List<Sample> {
  last = F64(readings.size - 1)
  List.filled_by(readings.size, i => Sample { time: F64(i) / last, reading: readings[i] })
}

pub fn squares(problem: Problem, parameters: Parameters<F64>) -> F64 {
  problem.residuals(parameters).sum(residual => residual * residual)
}
