import ./bench

fn run_at(times_ms: [Int]) -> Run { bench.run_at(:flux, times_ms, times_ms.map(_ => 1e-4)) }

test "timestamps must strictly increase" {
  expect validate(run_at([-5, 0, 1])) succeeds
  expect validate(run_at([Int.min_value(), Int.max_value()])) succeeds
  expect validate(run_at([0, 0, 1])) fails :time_not_increasing(1)
  expect validate(run_at([0, 2, 1, 0])) fails :time_not_increasing(2)
}

test "a run that's too short to fit isn't invalid" {
  expect validate(run_at([])) succeeds
  expect validate(run_at([7])) succeeds
}

test "a reading may be negative, but must be finite" {
  var run = run_at([0, 1, 2])
  run.points[1].reading = -1e-6
  expect validate(run) succeeds
  run.points[2].reading = each(F64.nan(), F64.infinity(), -F64.infinity())
  expect validate(run) fails :reading_not_finite(2)
}

test "the area, the pressure and the viscosity must be finite and above zero" {
  bad = each(0.0, -1.0, F64.nan(), F64.infinity())
  run = run_at([0, 1, 2])
  expect validate(Run { ..run, area_m2: bad }) fails :bad_area
  expect validate(Run { ..run, pressure_pa: bad }) fails :bad_pressure
  expect validate(Run { ..run, viscosity_pa_s: bad }) fails :bad_viscosity
}

test "a clean resistance must be finite and above zero, which is checked just after the viscosity" {
  expect validate(Run { ..run_at([0, 1, 2]), clean_resistance_per_m: 4.5e11 }) succeeds
  bad = each(0.0, -1.0, F64.nan(), F64.infinity())
  run = Run { ..run_at([0, 1, 2]), clean_resistance_per_m: bad }
  expect validate(run) fails :bad_clean_resistance
  expect validate(Run { ..run, viscosity_pa_s: 0.0 }) fails :bad_viscosity
  expect validate(Run { ..run, points: run_at([0, 0, 1]).points }) fails :bad_clean_resistance
}

fn fault_in_words(fault: InvalidRun) -> Text { "{fault}" }

test fault_in_words {
  :time_not_increasing(2) => "the timestamp at index 2 isn't later than the one before it"
  :reading_not_finite(5)  => "the reading at index 5 isn't a finite number"
  :bad_area               => "the membrane area must be finite and above zero"
  :bad_pressure           => "the pressure must be finite and above zero"
  :bad_viscosity          => "the viscosity must be finite and above zero"
  :bad_clean_resistance   => "the clean resistance must be finite and above zero"
}
