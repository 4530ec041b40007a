// The guide for a searched signal that starts at this time of the source.
pub fn exact_guide(offset: F64, drift_ppm: F64) -> Guide {
  Guide { line: Line { offset, drift_ppm }, tolerance: 0.0 }
}
