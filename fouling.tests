// Every run is either refused or analyzed, whatever else is in its call. The tests of what an
// analysis says are in tests/, with a file for each subject.

import ./src/bench { river_run }
import ./tests/helpers { with_clean }

test "a run whose timestamps repeat is refused" {
  var measured = bench.curve(:cake_filtration, 1.0).run(:volume)
  measured.points[9].time_ms = measured.points[8].time_ms
  expect analyze(measured) fails :time_not_increasing(9)
}

test "each of several runs gets its own outcome, even if one is refused" {
  cake = bench.curve(:cake_filtration, 2.0).run(:volume)
  plugged = bench.curve(:complete_blocking, 2.0).run(:flux)
  expect analyze_all([cake, Run { ..cake, area_m2: 0.0 }, plugged])
    == [:analyzed(analyze(cake)), :refused(:bad_area), :analyzed(analyze(plugged))]
  expect analyze_all([]).is_empty()
}

test "a bad clean resistance gets its run refused, and the others are still analyzed" {
  sound = with_clean(river_run())
  bad = with_clean(sound, each(0.0, -1.0, F64.infinity(), F64.nan()))
  expect analyze_all([sound, bad, river_run()])
    == [:analyzed(analyze(sound)), :refused(:bad_clean_resistance), :analyzed(analyze(river_run()))]
}

test "a run that's too short, or whose flux rises, has four rejected fits and no choice" {
  readings: List<F64> = each([], [2e-4, 1e-4], [1e-4, 2e-4, 3e-4, 4e-4])
  analysis = analyze(bench.run_of(:flux, readings))
  expect analysis.fits.count(each_fit => not each_fit.is_accepted()) == 4
  expect analysis.choice is none
}

test "any run is refused or analyzed, and an accepted fit has only usable numbers" (
  quantity: Quantity,
  points: List<Point>,
  area_m2: F64,
  pressure_pa: F64,
  combined_laws: Bool,
  clean_resistance: F64?,
) {
  var ordered = points.sorted_by(point => point.time_ms)
  ordered.dedup_by(point => point.time_ms)
  measured = Run {
    quantity,
    points: ordered,
    area_m2: area_m2.abs(),
    pressure_pa: pressure_pa.abs(),
    combined_laws,
    clean_resistance_per_m: clean_resistance.map(clean => clean.abs()),
  }

  analysis = analyze(measured) catch _ { return }
  for each_fit in analysis.fits {
    if each_fit.is_accepted() {
      expect each_fit.solution is some(found)
        and found.resistance.value > 0.0
        and found.rate_constant.standard_error.is_finite()
        and found.residuals.size == ordered.size
        and 0.0 <= (found.fouling_resistance?.value else 0.0)
    }
  }
}

// Each law gets as few volumes as it can take.
test "a sound run at the limits of its numbers is fitted to every law that it asks for" {
  (combined_laws, count, fit_count) = each((false, 4, 4), (true, 5, 8))
  earliest = Int.min_value()
  latest = Int.max_value()

  // The timestamps between the first and the last are a millisecond apart.
  (first_ms, second_ms, last_ms) = each(
    (0, 1, count - 1),
    (earliest, earliest + 1, latest),
    (earliest, latest - (count - 2), latest),
    (earliest, -1, latest),
  )
  times_ms = [first_ms] + List.filled_by(count - 2, i => second_ms + i) + [last_ms]
  most = F64.max_value()
  readings = each(
    [0.0, 0.0, 0.0, 0.0, 0.0],
    [1.0, 0.5, 0.4, 0.1, 0.05],
    [most, most, most, most, most],
    [-most, 0.0, most, -most, 0.0],
    [0.0, 5e-324, 1e-323, 1e-323, 1e-323],
    [5e-324, 1.0, 1e-200, most, 1.0],
  )
  (area_m2, pressure_pa) =
    each((5e-324, 5e-324), (1.0, 1.0), (most, most), (bench.area_m2, bench.pressure_pa))
  measured = bench.run_at(each(Quantity.all), times_ms, readings[..count])
  fits = analyze(Run { ..measured, area_m2, pressure_pa, combined_laws }).fits
  expect fits.size == fit_count and fits.all(each_fit => each_fit.solution?.residuals.size == count)
}
