// spectral --modulus M [options] [MULTIPLIER...]
//
// Reads the command line and the candidates, and prints their ranking.
import big { Integer }
import cli
import io
import system
import ./bar { Bar }
import ./generator { Generator, Kind }
import ./grading { Benchmark, Criteria, Modulus }
import ./input
import ./lattice { Dimension, max_dimension }
import ./numbers { parse_threshold, parse_whole }
import ./period_primes
import ./primes { is_probable_prime, one_below }
import ./problem { Problem }
import ./ranking { Contest, Keep, Limit, Ranking, Tally }
import ./report { ThresholdSource }

// Ranks multipliers for congruential generators by the spectral test. Numbers are decimal,
// hexadecimal after 0x, or like 2^128 and 2^31-1. A generator is an lcg if it has an increment
// that's coprime to M. It's an mcg if it has none, and then M is a power of two from 8 or an odd
// prime.
data Options {
  multipliers: List<Text>,  // the candidates. If there are none, reads one from each line of input
  modulus: Text,  // the generator's modulus
  generator: Kind?,  // reject multipliers that are unfit for this kind, and grade on its lattice
  factors: List<Text>,  // primes of M-1 that are too large to find, for an mcg with a prime modulus
  threshold: Text?,  // reject a merit below this, from 0 to 1 (0 by default)
  as_good_as: Text?,  // reject a merit below this multiplier's, in place of --threshold
  dimensions: Dimension = max_dimension,  // the highest dimension to test
  top: Limit?,  // list only the best N
  show_rejected: Bool,  // list each rejected candidate, with the vector or reason that rules it out
}

Options is cli.Cli {
  multipliers as "MULTIPLIER",
  modulus as "-m --modulus M",
  generator as "--generator KIND",
  factors as "--factors P,Q",
  threshold as "-t --threshold MERIT",
  as_good_as as "--as-good-as A",
  dimensions as "-d --dimensions N",
  top as "--top N"
}

fn contest_for(options: Options) -> (Contest, ThresholdSource) {
  number = parse_whole(options.modulus) else fail Problem.bad_modulus
  modulus = Modulus.of(number) else fail Problem.bad_modulus
  named = named_multiplier(options)
  typed = options.threshold else "0"
  fraction = parse_threshold(typed) else fail Problem.bad_threshold
  generator = generator_for(options, modulus)
  criteria = Criteria(generator?.graded_modulus() else modulus, options.dimensions)
  (threshold, source) = if named is some(multiplier) {
    benchmark = benchmark_for(multiplier, generator, criteria)
    (benchmark.bar, ThresholdSource.named(benchmark.graded))
  } else {
    (Bar.of_fraction(fraction), ThresholdSource.typed(typed))
  }

  keep = Keep { top: options.top, rejections: options.show_rejected }
  (Contest(criteria.with_threshold(threshold), keep, generator), source)
}

fn benchmark_for(multiplier: Integer, generator: Generator?, criteria: Criteria) -> Benchmark {
  if generator is some(chosen) and not chosen.is_fit(multiplier) {
    fail Problem.unfit_named(chosen.explain(multiplier))
  }

  criteria.benchmark(multiplier)
}

fn named_multiplier(options: Options) -> Integer? {
  text = try options.as_good_as
  if options.threshold is not none { fail Problem.two_thresholds }
  parse_whole(text) else fail Problem.bad_named(text)
}

fn generator_for(options: Options, modulus: Modulus) -> Generator? {
  number = modulus.magnitude
  if options.generator == :mcg and number.is_odd() and is_probable_prime(number) {
    return Generator.new_prime_mcg(modulus, period_primes.find(one_below(number), options.factors))
  }

  if not options.factors.is_empty() { fail Problem.needless_factors }
  match try options.generator {
    :lcg => Generator.new_lcg(modulus)
    :mcg => Generator.new_binary_mcg(modulus) else fail Problem.bad_mcg_modulus
  }
}

// Operands are shared among the cores in about this many parts.
const part_count = 32

fn enter_operands(contest: Contest, operands: [Text]) -> Tally {
  claim if succeeds { result.counts.total() == operands.size }

  multipliers = operands.map(text => parse_whole(text) else fail Problem.bad_operand(text))
  var tally = contest.new_tally()
  contest.enter_all(edit tally, multipliers, multipliers.size / part_count + 1)
  tally
}

fn rank(options: Options, contest: Contest) -> Ranking {
  tally = if options.multipliers.is_empty() {
    input.enter_input(contest) catch input.BadLine(bad) { fail Problem.bad_line(bad.line_number) }
  } else {
    enter_operands(contest, options.multipliers)
  }

  ranking = contest.finish(tally)
  if ranking.counts.candidates() == 0 { fail Problem.no_candidates }
  ranking
}

fn run(options: Options) -> u8 {
  (contest, source) = contest_for(options)
  ranking = rank(options, contest)
  report.print(contest, source, ranking) catch e {
    if e.reason is :closed { return 141 }  // As after `| head`, which needs no message.
    return io.report(3, "spectral: the output is incomplete: {e}")
  }

  if ranking.counts.accepted > 0 { 0 } else { 1 }
}

fn main() -> u8 {
  options = cli.read<Options>("spectral") catch e { return cli.report(e) }
  run(options) catch e {
    match e {
      Problem(problem) => io.report(2, "spectral: {system.unquoted_line(problem.message())}")
      io.Error(reason) => io.report(2, "spectral: {reason}")
    }
  }
}
