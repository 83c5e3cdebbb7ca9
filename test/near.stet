// Compares floats, for the tests in src and for run.stet, which can't import a .tests file.

pub fn is_near(actual: [F64], expected: [F64], tolerance: F64 = 1e-9) -> Bool {
  if actual.size != expected.size { return false }
  for at, value in actual {
    if not ((value - expected[at]).abs() <= tolerance) { return false }
  }

  true
}
