// Exact fractions of any size, for the model in books.tests.
import big { Integer }

// It's in its lowest terms, and `bottom` is positive.
pub data Fraction { top: Integer, bottom: Integer }

pub fn whole(n: Int) -> Fraction {
  Fraction { top: Integer.from_int(n), bottom: Integer.from_int(1) }
}

fn divided(a: Integer, by: Integer) -> big.Division { a.div_rem_floor(by) else panic("by zero") }

fn reduced(top: Integer, bottom: Integer) -> Fraction {
  common = top.magnitude.gcd(bottom.magnitude).to_integer()
  Fraction { top: divided(top, common).quotient, bottom: divided(bottom, common).quotient }
}

pub fn Fraction.plus(self, other: Fraction) -> Fraction {
  reduced(@top.mul(other.bottom).add(other.top.mul(@bottom)), @bottom.mul(other.bottom))
}

pub fn Fraction.minus(self, other: Fraction) -> Fraction { @plus(other.times(-1, 1)) }

pub fn Fraction.times(self, top: Int, bottom: Int) -> Fraction {
  reduced(@top.mul_int(top), @bottom.mul_int(bottom))
}

pub fn Fraction.floor(self) -> Int {
  divided(@top, @bottom).quotient.to_int() else panic("too big")
}

pub fn Fraction.is_whole(self) -> Bool { @bottom == Integer.from_int(1) }

expect whole(1).times(1, 3).plus(whole(1).times(4, 6)) == whole(1)
expect whole(1).minus(whole(7).times(1, 2)).floor() == -3
