// The kinds of bad input, and what the user is told of each.
import big { Nat }
import ./generator { Unfit }
import ./entry

pub type Problem =
  | bad_modulus
  | bad_mcg_modulus
  | needless_factors
  | bad_factor(Text)
  | wrong_factor(Text)
  | too_few_factors(Nat)
  | bad_threshold
  | two_thresholds
  | bad_named(Text)
  | unfit_named(Unfit)
  | bad_operand(Text)
  | bad_line(Int)
  | no_candidates

const number_forms = "a whole number such as 65539, 0x10003 or 2^16+3"

pub fn Problem.message(self) -> Text {
  match self {
    :bad_modulus => "the modulus must be at least 2, and {number_forms}"
    :bad_mcg_modulus => "the modulus of an mcg must be a power of two from 8, or an odd prime"
    :needless_factors => "--factors is only for --generator mcg with an odd prime modulus"
    :bad_factor(text) => "in --factors, \"{text}\" isn't {number_forms}"
    :wrong_factor(text) => "in --factors, {text} isn't a prime that divides M-1"
    :too_few_factors(part) =>
      "--factors needs more primes of M-1, since this couldn't be factored: {part}"
    :bad_threshold => "the threshold must be a decimal from 0 to 1, such as 0.7"
    :two_thresholds => "--as-good-as sets the threshold, so it can't be used with --threshold"
    :bad_named(text) => "in --as-good-as, \"{text}\" isn't {number_forms}"
    :unfit_named(unfit) =>
      "in --as-good-as, {unfit.multiplier} is unfit: {entry.reason(unfit.flaw)}"
    :bad_operand(text) => "the multiplier \"{text}\" isn't {number_forms}"
    :bad_line(line_number) => "line {line_number} isn't {number_forms}"
    :no_candidates => "no multipliers were given"
  }
}
