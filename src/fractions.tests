type NonZero = Int where it != 0

fn fraction(numerator: Int, denominator: Int) -> Fraction {
  Fraction.whole(numerator).over(:whole(denominator))
}

test "fractions are kept in lowest terms" {
  expect fraction(1, 2).plus(fraction(1, 3)) == fraction(-10, -12)
  expect fraction(2, 3).times(fraction(3, -2)) == :whole(-1)
  expect fraction(0, -7).is_zero()
}

test "numbers grow past an Int, and come back" {
  huge = Fraction.whole(Int.max_value()).plus(one)
  expect huge == Fraction.whole(Int.min_value()).negated()
  expect huge.times(huge).over(huge).plus(:whole(-1)) == :whole(Int.max_value())
}

test "the laws of arithmetic hold" (parts: [(Int, NonZero); 3]) {
  [a, b, c] = parts.map(((top, bottom)) => fraction(top, bottom)) else panic("there are three")
  expect a.times(b.plus(c)) == a.times(b).plus(a.times(c))
  expect a.plus(b).plus(b.negated()) == a
  if not b.is_zero() { expect a.over(b).times(b) == a }
}

test "denominators are cleared by their least common multiple" {
  fractions = [fraction(1, 4), fraction(-5, 6), one]
  scale = common_denominator(fractions)
  expect scale.to_int() == 12
  expect fractions.map(part => "{part.scaled_up(scale)}") == ["3", "-10", "12"]
}
