// Small helpers that many tests share.
import big { Integer, Nat }
import sim
import tasks
import ./bar { Bar }
import ./grading { Criteria }
import ./lattice { Dimension }
import ./merit { Fraction }
import ./numbers { parse_whole }

pub fn whole(n: Int) -> Integer { Integer.from_int(n) }

pub fn nat(n: Int) -> Nat { Nat.from_u64(u64(n)) }

// For a number that's written as a user would, such as 2^127-1.
pub fn parse_nat(text: Str) -> Nat { (parse_whole(text) else panic("not a number")).magnitude }

pub fn float(number: Integer) -> F64 { number.to_float() else panic("too large for a float") }

pub fn plus_multiple(row: [Integer], factor: Integer, other: [Integer]) -> List<Integer> {
  List.filled_by(row.size, column => row[column].add(factor.mul(other[column])))
}

pub fn fraction(numerator: Int, denominator: Int) -> Fraction {
  Fraction { numerator: whole(numerator), denominator: whole(denominator) }
}

pub type Percent = Int where 0 <= it <= 100

pub fn percent(n: Percent) -> Bar { Bar.of_fraction(fraction(n, 100)) }

pub fn as_good_as(named: Integer, modulus: Integer, last: Dimension) -> Criteria {
  criteria = Criteria(modulus, last)
  criteria.with_threshold(criteria.benchmark(named).bar)
}

// Whether one of the program's own checks stops the action.
pub fn stops(action: fn()) -> Bool {
  sim.allow_panics(1)
  tasks.isolated(() => {
    action()
    false
  }) catch _ {
    true
  }
}
