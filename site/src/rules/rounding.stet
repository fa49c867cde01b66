// The whole number that's nearest to `total / count`. A half is rounded up.
pub fn nearest(total: Int, count: Int) -> Int {
  require count > 0
  claim -count < 2 * (result * count - total) <= count

  (2 * total + count).floor_div(2 * count)
}

expect nearest(14, 10) == 1 and nearest(15, 10) == 2
expect nearest(-14, 10) == -1 and nearest(-16, 10) == -2
