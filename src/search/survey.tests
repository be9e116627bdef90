import ../laws { SingleLaw }
import ./curves { Sample }

// Two timestamps can be as little as 5e-20 of a run apart.
test "a survey goes on until the fouling is over within the first gap, however short" {
  gap = each(0.3, 1e-6, 5e-20)
  samples = [0.0, gap, 1.0].map(time => Sample { time, reading: 1.0 - time })
  trials = first_trials(Problem { law: each(SingleLaw.all), quantity: :flux, samples })
  expect trials.last() is some(fastest) and fastest.parameters.decline * gap > 50.0
}
