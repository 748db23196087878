// Exact fractions of any size.
import big { Integer, Nat }

// Nearly every number in an elimination is 1 or -1, so a whole number that fits in an Int is kept
// as one. Each number has only one form, so `==` compares values.
pub type Fraction = whole(Int) | ratio(Box<Ratio>)

// It's in lowest terms, and the denominator is positive.
pub data Ratio { numerator: Integer, denominator: Integer }

pub const zero: Fraction = :whole(0)
pub const one: Fraction = :whole(1)

fn common_divisor(a: Integer, b: Integer) -> Integer { a.magnitude.gcd(b.magnitude).to_integer() }

fn divide_exactly(number: Integer, divisor: Integer) -> Integer {
  division = number.div_rem_truncated(divisor) else panic("a fraction was divided by zero")
  division.quotient
}

fn reduced(numerator: Integer, denominator: Integer) -> Fraction {
  divisor = common_divisor(numerator, denominator).mul_int(denominator.sign())
  ratio = Ratio {
    numerator: divide_exactly(numerator, divisor),
    denominator: divide_exactly(denominator, divisor),
  }

  if ratio.denominator.to_int() == 1 and ratio.numerator.to_int() is some(n) { return :whole(n) }
  :ratio(Box.of(ratio))
}

fn Fraction.to_ratio(self) -> Ratio {
  match self {
    :whole(n) => Ratio { numerator: Integer.from_int(n), denominator: Integer.from_int(1) }
    :ratio(ratio) => ratio.value
  }
}

pub fn Fraction.is_zero(self) -> Bool { self is :whole(0) }

pub fn Fraction.plus(self, other: Fraction) -> Fraction {
  if self is :whole(a) and other is :whole(b) and a.checked_add(b) is some(sum) {
    return :whole(sum)
  }

  (left, right) = (@to_ratio(), other.to_ratio())
  reduced(
    left.numerator.mul(right.denominator).add(right.numerator.mul(left.denominator)),
    left.denominator.mul(right.denominator),
  )
}

pub fn Fraction.times(self, other: Fraction) -> Fraction {
  if self is :whole(a) and other is :whole(b) and a.checked_mul(b) is some(product) {
    return :whole(product)
  }

  (left, right) = (@to_ratio(), other.to_ratio())
  reduced(left.numerator.mul(right.numerator), left.denominator.mul(right.denominator))
}

pub fn Fraction.negated(self) -> Fraction { @times(:whole(-1)) }

pub fn Fraction.minus(self, other: Fraction) -> Fraction { @plus(other.negated()) }

pub fn Fraction.over(self, divisor: Fraction) -> Fraction {
  require not divisor.is_zero()

  if divisor is :whole(1) | :whole(-1) { return @times(divisor) }
  (left, right) = (@to_ratio(), divisor.to_ratio())
  reduced(left.numerator.mul(right.denominator), left.denominator.mul(right.numerator))
}

// Returns the least positive number that makes all the fractions whole when it multiplies them.
pub fn common_denominator(fractions: [Fraction]) -> Integer {
  var multiple = Integer.from_int(1)
  for fraction in fractions {
    :ratio(ratio) = fraction else continue
    shared = common_divisor(multiple, ratio.denominator)
    multiple = divide_exactly(multiple, shared).mul(ratio.denominator)
  }

  multiple
}

// `scale` has to be a multiple of the denominator.
pub fn Fraction.scaled_up(self, scale: Integer) -> Integer {
  ratio = @to_ratio()
  divide_exactly(scale, ratio.denominator).mul(ratio.numerator)
}
