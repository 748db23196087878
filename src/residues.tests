test "a fraction's residue times its denominator's is its numerator's" (top: Int, bottom: Int) {
  if bottom % prime == 0 { return }
  fraction = Fraction.whole(top).over(:whole(bottom))
  expect of(fraction) * of(:whole(bottom)) % prime == top.floor_mod(prime)
}

test "a fraction that has no residue gets 0" { expect of(fractions.one.over(:whole(prime))) == 0 }
