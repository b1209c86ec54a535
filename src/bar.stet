// A *bar* is a merit that others are held to, such as the threshold or the floor of `--top`. It can
// come from a fraction or from a vector, and once it's made, nothing depends on which.
import big { Integer }
import ./lattice { Dimension }
import ./merit { Fraction, Merit, Radical, Scale, fineness, squared_merit }
import ./roots { Root, ratio }

// It's kept squared, both exactly and as two close fractions, which settle most comparisons.
pub type Bar { exact: Radical, pub readonly low: Fraction, pub readonly high: Fraction }
  claim @exact.value().is_valid() and @low.value().is_valid() and @high.value().is_valid()
  claim @low.value().is_at_most(@exact.value()) and @exact.value().is_at_most(@high.value())

pub spec fn Bar.square(self) -> Root { @exact.value() }

// Every merit reaches this.
pub fn Bar.zero() -> Bar {
  claim result.square() == ratio(0, 1)

  Bar.of_square(Fraction { numerator: Integer.from_int(0), denominator: Integer.from_int(1) })
}

pub fn Bar.of_fraction(fraction: Fraction) -> Bar {
  require not fraction.numerator.negative, fraction.denominator.sign() > 0
  spec above = fraction.numerator.value()
  spec below = fraction.denominator.value()
  claim result.square() == ratio(above * above, below * below)

  Fraction { numerator, denominator } = fraction
  Bar.of_square(Fraction {
    numerator: numerator.mul(numerator),
    denominator: denominator.mul(denominator),
  })
}

pub fn Bar.of_square(square: Fraction) -> Bar {
  require not square.numerator.negative, square.denominator.sign() > 0
  claim result.square() == square.value()

  exact = Radical { above: square.numerator, below: square.denominator, degree: 1 }
  Bar { exact, low: square, high: square }
}

// The merit has to be for the scale's modulus, and in one of its dimensions.
pub fn Bar.of_merit(given: Merit, scale: Scale) -> Bar {
  claim result.square() == given.square(scale.modulus.value())

  bracket = scale.brackets[given.dimension - 2]
  fine_length = given.squared_length.mul_int(fineness)
  proof merit.is_bracketed(given.squared_length.value(), bracket)
  Bar {
    exact: given.exact_square(scale.modulus),
    low: Fraction { numerator: fine_length, denominator: bracket.high },
    high: Fraction { numerator: fine_length, denominator: bracket.low },
  }
}

pub fn Bar.is_zero(self) -> Bool {
  claim result == (@square().above == 0)

  @exact.above.is_zero()
}

// Whether a vector of this squared length in dimension t has a merit of at least the bar.
pub fn Bar.is_reached_by(self, squared_length: Integer, t: Dimension, scale: Scale) -> Bool {
  require not squared_length.negative
  spec square = squared_merit(squared_length.value(), t, scale.modulus.value())
  claim result == @square().is_at_most(square)

  bracket = scale.brackets[t - 2]
  fine_length = squared_length.mul_int(fineness)
  proof {
    least = ratio(fine_length.value(), bracket.high.value())
    most = ratio(fine_length.value(), bracket.low.value())
    merit.is_bracketed(squared_length.value(), bracket)

    // The merit reaches the bar if bar <= high <= least <= merit,
    roots.order_of_ratios(@high.value(), least)
    roots.is_transitive(@square(), @high.value(), least)

    // and misses it if merit <= most < low <= bar.
    roots.order_of_ratios(@low.value(), most)
    roots.is_transitive(square, most, @low.value())
  }

  if fine_length.mul(@high.denominator).compare(@high.numerator.mul(bracket.high)) >= 0 {
    return true
  }

  if fine_length.mul(@low.denominator).compare(@low.numerator.mul(bracket.low)) < 0 { return false }

  @exact.compare(Radical.squared_merit(squared_length, t, scale.modulus)) <= 0
}
