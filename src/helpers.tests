import ./description
import ./gauge { Gauge }
import ./marks { Step }

// Whether a measured amount is within a hundredth of a percent of the exact one.
pub fn is_close(measured: F64, exact: F64) -> Bool {
  (measured - exact).abs() <= exact.abs() * 1e-4
}

pub fn gauge_of(text: Str, step: Step? = none) -> Gauge { Gauge.of(description.parse(text), step) }
