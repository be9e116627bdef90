// Every run is either refused or analyzed, whatever else is in its call. The tests of what an
// analysis says are in tests/, with a file for each subject.

import ./src/bench { mixed_run, river_run }
import ./tests/helpers { with_clean }

test "a run whose timestamps repeat is refused" {
  var measured = bench.curve(:cake_filtration, 1.0).run(:volume)
  measured.points[9].time_ms = measured.points[8].time_ms
  expect analyze(measured) fails :time_not_increasing(9)
}

test "a run with several faults is refused for the first of them" {
  var measured = Run {
    ..bench.run_at(:flux, bench.from_seconds([0, 60, 60, 180]), [2e-4, F64.nan(), 1e-4, 9e-5]),
    area_m2: 0.0,
    pressure_pa: 0.0,
    viscosity_pa_s: 0.0,
    clean_resistance_per_m: 0.0,
  }

  expect analyze(measured) fails :bad_area
  measured.area_m2 = bench.area_m2
  expect analyze(measured) fails :bad_pressure
  measured.pressure_pa = bench.pressure_pa
  expect analyze(measured) fails :bad_viscosity
  measured.viscosity_pa_s = bench.viscosity_pa_s
  expect analyze(measured) fails :bad_clean_resistance
  measured.clean_resistance_per_m = 4.5e11
  expect analyze(measured) fails :time_not_increasing(2)
  measured.points[2].time_ms = 120_000
  expect analyze(measured) fails :reading_not_finite(1)
}

test "each of several runs gets its own outcome, even if one is refused" {
  cake = bench.curve(:cake_filtration, 2.0).run(:volume)
  plugged = bench.curve(:complete_blocking, 2.0).run(:flux)
  expect analyze_all([cake, Run { ..cake, area_m2: 0.0 }, plugged])
    == [:analyzed(analyze(cake)), :refused(:bad_area), :analyzed(analyze(plugged))]
  expect analyze_all([]).is_empty()
}

test "each run in a call has its own options, and its clock can start anywhere" {
  asking = Run { ..with_clean(mixed_run()), combined_laws: true }
  var later = copy asking
  for edit point in later.points { point.time_ms += 1_800_000_000_000 }
  outcomes = analyze_all([asking, later, mixed_run()])
  [:analyzed(first), :analyzed(second), :analyzed(plain)] =
    outcomes else panic("the runs are sound")

  expect first == second and first.fits.size == 8
  expect first.choice?.mechanism == :complete_cake and first.choice?.support == :strong
  expect plain.fits.size == 4
  expect plain.fits.all(each_fit => each_fit.solution?.fouling_resistance is none)
  expect plain.choice?.mechanism == :intermediate_blocking and plain.choice?.support == :moderate
}

test "a bad clean resistance gets its run refused, and the others are still analyzed" {
  sound = with_clean(river_run())
  bad = with_clean(sound, each(0.0, -1.0, F64.infinity(), F64.nan()))
  expect analyze_all([sound, bad, river_run()])
    == [:analyzed(analyze(sound)), :refused(:bad_clean_resistance), :analyzed(analyze(river_run()))]
}

test "a run that's too short, or whose flux rises, has four rejected fits and no choice" {
  readings: List<F64> = each([], [2e-4, 1e-4], [1e-4, 2e-4, 3e-4, 4e-4])
  analysis = analyze(bench.run_of(:flux, readings))
  expect analysis.fits.count(each_fit => not each_fit.is_accepted()) == 4
  expect analysis.choice is none
}

test "any run is refused or analyzed, and an accepted fit has only usable numbers" (
  quantity: Quantity,
  points: List<Point>,
  area_m2: F64,
  pressure_pa: F64,
  combined_laws: Bool,
  clean_resistance: F64?,
) {
  var ordered = points.sorted_by(point => point.time_ms)
  ordered.dedup_by(point => point.time_ms)
  measured = Run {
    quantity,
    points: ordered,
    area_m2: area_m2.abs(),
    pressure_pa: pressure_pa.abs(),
    combined_laws,
    clean_resistance_per_m: clean_resistance.map(clean => clean.abs()),
  }

  analysis = analyze(measured) catch _ { return }
  for each_fit in analysis.fits {
    if each_fit.is_accepted() {
      expect each_fit.solution is some(found)
        and found.resistance.value > 0.0
        and found.rate_constant.standard_error.is_finite()
        and found.residuals.size == ordered.size
        and 0.0 <= (found.fouling_resistance?.value else 0.0)
    }
  }
}

// Each law gets as few volumes as it can take.
test "a sound run at the limits of its numbers is fitted to every law that it asks for" {
  (combined_laws, count, fit_count) = each((false, 4, 4), (true, 5, 8))
  earliest = Int.min_value()
  latest = Int.max_value()

  // The timestamps between the first and the last are a millisecond apart.
  (first_ms, second_ms, last_ms) = each(
    (0, 1, count - 1),
    (earliest, earliest + 1, latest),
    (earliest, latest - (count - 2), latest),
    (earliest, -1, latest),
  )
  times_ms = [first_ms] + List.filled_by(count - 2, i => second_ms + i) + [last_ms]
  most = F64.max_value()
  readings = each(
    [0.0, 0.0, 0.0, 0.0, 0.0],
    [1.0, 0.5, 0.4, 0.1, 0.05],
    [most, most, most, most, most],
    [-most, 0.0, most, -most, 0.0],
    [0.0, 5e-324, 1e-323, 1e-323, 1e-323],
    [5e-324, 1.0, 1e-200, most, 1.0],
  )
  (area_m2, pressure_pa) =
    each((5e-324, 5e-324), (1.0, 1.0), (most, most), (bench.area_m2, bench.pressure_pa))
  measured = bench.run_at(each(Quantity.all), times_ms, readings[..count])
  fits = analyze(Run { ..measured, area_m2, pressure_pa, combined_laws }).fits
  expect fits.size == fit_count and fits.all(each_fit => each_fit.solution?.residuals.size == count)
}
