// Percentages are whole, with halves rounded up. A share of nothing is 0%.
pub fn of(part: Int, whole: Int) -> Int {
  require part >= 0 and whole >= 0
  claim if whole == 0 {
    result == 0
  } else {
    (2 * result - 1) * whole <= 200 * part < (2 * result + 1) * whole
  }

  if whole == 0 { 0 } else { (200 * part + whole) / (2 * whole) }
}

test of {
  0, 0    => 0
  0, 7    => 0
  1, 3    => 33
  2, 3    => 67
  1, 8    => 13
  7, 8    => 88
  29, 200 => 15
  1, 201  => 0
  7, 7    => 100
}
