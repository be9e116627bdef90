// Diagnoses three runs on a 13.4 cm² test cell at 1 bar. The readings are made up.

import fouling { Analysis, Estimate, Fit, Point, Quantity, Run }

const milliliter = 1e-6
const liter_per_m2_hour = 1.0 / 3.6e6

// Returns a run with a reading every five minutes. `unit` converts the readings to SI.
fn cell_run(quantity: Quantity, unit: F64, readings: [F64]) -> Run {
  points =
    List.filled_by(readings.size, i => Point { time_ms: i * 300_000, reading: readings[i] * unit })

  Run { quantity, points, area_m2: 13.4e-4, pressure_pa: 100_000.0 }
}

fn main() {
  names = ["River water", "Protein solution", "Cell that was warming up"]
  runs = [
    cell_run(:volume, milliliter, [0.0, 66.6, 117.8, 160.7, 198.9, 233.1, 264.8, 293.9, 321.5]),
    cell_run(:flux, liter_per_m2_hour, [721.0, 543.0, 427.0, 341.0, 282.0, 234.0, 200.0, 171.0]),
    cell_run(:flux, liter_per_m2_hour, [700.0, 712.0, 719.0, 731.0, 738.0]),
  ]

  for at, outcome in fouling.analyze_all(runs) {
    match outcome {
      :refused(fault) => Console.print("{names[at]}: refused, because {fault}")
      :analyzed(analysis) => {
        Console.print("{names[at]}: {diagnosis(analysis)}")
        for fit in analysis.fits {
          Console.print("  {fit.mechanism.name.pad_end(22)} {summary(fit)}")
        }
      }
    }
  }
}

fn diagnosis(analysis: Analysis) -> Text {
  choice = analysis.choice else return "no law was accepted"
  "{choice.mechanism.name}, with {choice.support.name} support"
}

fn summary(fit: Fit) -> Text {
  if fit.rejection is some(reason) { return "rejected: {reason}" }
  found = fit.solution else panic("an accepted fit has a solution")
  resistance = "R = {shown(found.resistance)} 1/m"
  rate_constant = "K = {shown(found.rate_constant)} {fit.mechanism.rate_unit}"
  "score {found.score.to_fixed(1)}, {resistance}, {rate_constant}"
}

// Writes an estimate as in "(5.012 ± 0.020)e11".
fn shown(estimate: Estimate) -> Text {
  exponent = if estimate.value == 0.0 { 0.0 } else { estimate.value.abs().log10().floor() }
  unit = (10.0).pow(exponent)
  value = (estimate.value / unit).to_fixed(3)
  "({value} ± {(estimate.standard_error / unit).to_fixed(3)})e{exponent}"
}
