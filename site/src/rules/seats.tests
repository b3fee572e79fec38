test "two birds face each other across every cup" {
  expect (feet_x(2, :close), cup_x(1), feet_x(3, :close)) == (705, 855, 1005)
  expect (feet_x(2, :back), feet_x(3, :back)) == (655, 1055)
}

test "no place is nearer than the nearest" {
  x = each(-50, 0, 109, 111, 284, 286, 569, 571, 1000, 1031, 1709, 9000)
  (seat, stance) = nearest(x)
  for other in 0..seat_count {
    for other_stance in Stance.all {
      expect (feet_x(seat, stance) - x).abs() <= (feet_x(other, other_stance) - x).abs()
    }
  }
}
