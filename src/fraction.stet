// Exact arithmetic on the operator's numbers, for rules that tell "equal to" from "more than".
import big { Integer }

pub type Fraction { numerator: Integer, denominator: Integer } where denominator.sign() > 0

pub fn Fraction.new(whole: Int) -> Fraction {
  Fraction { numerator: Integer.from_int(whole), denominator: Integer.from_int(1) }
}

// Returns the decimal number that a float was read from, so that 0.1 is exactly a tenth.
pub fn Fraction.as_written(number: F64) -> Fraction {
  require number.is_finite()

  (digits, exponent) = number.decimal_digits() else panic("it's finite")
  ten = Integer.from_int(10)
  Fraction {
    numerator: ten.pow(max(exponent, 0)).mul_int(digits),
    denominator: ten.pow(max(-exponent, 0)),
  }
}

pub fn Fraction.add(self, other: Fraction) -> Fraction {
  Fraction {
    numerator: @numerator.mul(other.denominator).add(other.numerator.mul(@denominator)),
    denominator: @denominator.mul(other.denominator),
  }
}

pub fn Fraction.sub(self, other: Fraction) -> Fraction { @add(other.mul_int(-1)) }

pub fn Fraction.mul_int(self, factor: Int) -> Fraction {
  Fraction { numerator: @numerator.mul_int(factor), denominator: @denominator }
}

pub fn Fraction.mul(self, other: Fraction) -> Fraction {
  Fraction {
    numerator: @numerator.mul(other.numerator),
    denominator: @denominator.mul(other.denominator),
  }
}

pub fn Fraction.div(self, divisor: Fraction) -> Fraction {
  require divisor.numerator.sign() > 0

  @mul(Fraction { numerator: divisor.denominator, denominator: divisor.numerator })
}

pub fn Fraction.is_below(self, other: Fraction) -> Bool { @sub(other).numerator.sign() < 0 }

// Rounds up to a whole number, and returns that or `limit`, whichever is less.
pub fn Fraction.ceil_up_to(self, limit: Int) -> Int {
  require @numerator.sign() >= 0

  whole = @numerator.div_rounded(@denominator, :ceiling) else panic("the denominator isn't 0")
  if whole.to_int() is some(small) and small < limit { small } else { limit }
}
