// Arithmetic modulo a prime, whose numbers never grow. It differs from exact arithmetic only if the
// prime divides some number that matters. A plan can make that happen, so it's only used to guess.
import big { Integer }
import ./fractions { Fraction }

pub const prime = 2_147_483_647

pub type Residue = Int where 0 <= it < prime

// By Fermat's little theorem, this is the amount to the power of `prime - 2`. For 0, it's 0.
pub fn inverse(amount: Residue) -> Residue {
  if amount == 1 or amount == prime - 1 { return amount }

  var product: Residue = 1, square = amount, exponent = prime - 2
  while exponent > 0 {
    if exponent % 2 == 1 { product = product * square % prime }
    square = square * square % prime
    exponent /= 2
  }

  product
}

fn of_integer(number: Integer) -> Residue {
  number.div_rem_floor(Integer.from_int(prime))?.remainder.to_int() else panic("the prime is small")
}

pub fn of(fraction: Fraction) -> Residue {
  match fraction {
    :whole(amount) => amount.floor_mod(prime)
    :ratio(ratio) => of_integer(ratio.numerator) * inverse(of_integer(ratio.denominator)) % prime
  }
}
