// A constant-pressure run as the caller measured it, and what makes one unusable.

// What a run's readings are, and how many parameters a single law has for them.
pub table Quantity | parameter_count: Int {
  // The flow through a square meter of membrane, in m/s. Divide L/(m² h) by 3.6 million.
  flux             | 2
  // The filtrate so far, in m³, counted from any zero. That zero is the third parameter.
  volume           | 3
}

// A combined law has a second rate constant.
internal fn Quantity.combined_parameter_count(self) -> Int { @parameter_count + 1 }

// A single law is linear in all of its parameters but the rate constant.
internal fn Quantity.linear_parameter_count(self) -> Int { @parameter_count - 1 }

// The time may be counted from any zero, such as the start of the run or of 1970.
pub data Point { time_ms: Int, reading: F64 }

pub data Run {
  quantity: Quantity,
  points: List<Point>,
  area_m2: F64,
  // The pressure across the membrane.
  pressure_pa: F64,
  // The filtrate's viscosity, which only matters to the resistances. The default is water's at
  // 20 °C.
  viscosity_pa_s: F64 = 1.002e-3,
  // Asks for the four combined laws to be fitted too.
  combined_laws: Bool = false,
  // The membrane's resistance to clean water before the run, in 1/m. If it's given, each fit
  // reports a fouling resistance.
  clean_resistance_per_m: F64? = none,
}

// Why a run was refused. A number is the index of the first point that has the fault.
pub type InvalidRun =
  | time_not_increasing(Int)
  | reading_not_finite(Int)
  | bad_area
  | bad_pressure
  | bad_viscosity
  | bad_clean_resistance

InvalidRun is Shown {
  fn text(self) -> Text {
    match self {
      :time_not_increasing(at) => "the timestamp at index {at} isn't later than the one before it"
      :reading_not_finite(at) => "the reading at index {at} isn't a finite number"
      :bad_area => "the membrane area must be finite and above zero"
      :bad_pressure => "the pressure must be finite and above zero"
      :bad_viscosity => "the viscosity must be finite and above zero"
      :bad_clean_resistance => "the clean resistance must be finite and above zero"
    }
  }
}

// Readings may be negative and volumes may fall, since a noisy meter gives both.
pub spec fn Run.is_sound(self) -> Bool {
  (every at in 1..@points.size { @points[at - 1].time_ms < @points[at].time_ms })
    and (every point in @points { point.reading.is_finite() })
    and 0.0 < @area_m2 < F64.infinity()
    and 0.0 < @pressure_pa < F64.infinity()
    and 0.0 < @viscosity_pa_s < F64.infinity()
    and (if @clean_resistance_per_m is some(clean) { 0.0 < clean < F64.infinity() })
}

// Says that a run really has a fault, and that an index is the first point with it.
pub spec fn Run.has_fault(self, fault: InvalidRun) -> Bool {
  match fault {
    :time_not_increasing(at) => 1 <= at < @points.size
      and @points[at].time_ms <= @points[at - 1].time_ms
      and every earlier in 1..at { @points[earlier - 1].time_ms < @points[earlier].time_ms }
    :reading_not_finite(at) => 0 <= at < @points.size
      and not @points[at].reading.is_finite()
      and every point in @points[..at] { point.reading.is_finite() }
    :bad_area => not (0.0 < @area_m2 < F64.infinity())
    :bad_pressure => not (0.0 < @pressure_pa < F64.infinity())
    :bad_viscosity => not (0.0 < @viscosity_pa_s < F64.infinity())
    :bad_clean_resistance =>
      @clean_resistance_per_m is some(clean) and not (0.0 < clean < F64.infinity())
  }
}

pub fn validate(run: Run) fails InvalidRun {
  claim succeeds == run.is_sound()
  claim if fails InvalidRun(fault) { run.has_fault(fault) }

  if not is_positive(run.area_m2) { fail :bad_area }
  if not is_positive(run.pressure_pa) { fail :bad_pressure }
  if not is_positive(run.viscosity_pa_s) { fail :bad_viscosity }
  if run.clean_resistance_per_m is some(clean) and not is_positive(clean) {
    fail :bad_clean_resistance
  }

  for at in 1..run.points.size {
    if run.points[at].time_ms <= run.points[at - 1].time_ms { fail :time_not_increasing(at) }
  }

  if run.points.find_where(point => not point.reading.is_finite()) is some(at) {
    fail :reading_not_finite(at)
  }
}

fn is_positive(number: F64) -> Bool { number.is_finite() and number > 0.0 }
