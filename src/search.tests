import random
import ./basis { first_basis }
import ./lattice { max_dimension }
import ./numbers { parse_whole }
import ./plain
import ./reduction { reduce }
import ./samples { Sample, Shape, Trial }

fn lengths_from<n>(take basis: Basis<n>, trial: Trial) -> List<Integer> {
  reduced = reduce(edit basis)
  vector = shortest_vector(basis, reduced.model, trial.multiplier, trial.modulus)
  var lengths: List<Integer> = [vector.squared_length]
  if n < max_dimension {
    lengths.append(lengths_from(basis.extended(reduced.link), trial))
  }

  lengths
}

fn lengths(trial: Trial) -> List<Integer> {
  lengths_from(first_basis(trial.multiplier.magnitude, trial.modulus.magnitude), trial)
}

fn lengths_for(multiplier: Int, modulus: Integer) -> List<Int> {
  found = lengths(Trial { multiplier: Integer.from_int(multiplier), modulus })
  found.map(length => length.to_int() else panic("too long"))
}

fn expect_same_as_plain(trial: Trial) {
  expected = plain.shortest_squared_lengths(trial.multiplier, trial.modulus, max_dimension)
  expect lengths(trial) == expected
}

// These are in The Art of Computer Programming, 3.3.4, Table 1, for dimensions 2 to 6.
test "the search finds Knuth's published lengths" {
  mersenne = Integer.from_int((1 << 31) - 1)
  expect lengths_for(16807, mersenne)[..5] == [282475250, 408197, 21682, 4439, 895]
  expect lengths_for(48271, mersenne)[..5] == [1990735345, 1433881, 47418, 4404, 1402]
  expect lengths_for(1664525, Integer.from_int(1 << 32))[..5]
    == [4938916874, 2322494, 63712, 4092, 1038]
  expect lengths_for(6364136223846793005, Integer.from_int(1).shl(64))[..5]
    == [8810664174654508192, 6398304806574, 4112636266, 45662836, 1846368]
}

// No reduction here. For each remainder, it keeps the least squared length of a nonzero vector
// whose polynomial has that remainder, and adds a coordinate at a time.
fn brute_force(multiplier: Int, modulus: Int) -> List<Int> {
  too_long = modulus * modulus + 1
  var least = List.filled(modulus, too_long), power = 1, lengths = List<Int>()
  for _ in 0..max_dimension {
    var next = copy least
    for x in -8..=8 {  // Below a modulus of 70, no shortest vector is as long as 9.
      if x == 0 { continue }
      for remainder, length in least {
        edit entry = next[(remainder + x * power).floor_mod(modulus)]
        entry = min(entry, x * x + if remainder == 0 { 0 } else { length })
      }
    }

    least = next
    power = power * multiplier % modulus
    lengths.push(least[0])
  }

  copy lengths[1..]
}

test "the search agrees with brute force for every multiplier of every small modulus" {
  for modulus in 2..70 {
    for multiplier in 0..=modulus {
      expect lengths_for(multiplier, Integer.from_int(modulus)) == brute_force(multiplier, modulus)
    }
  }
}

test "the search agrees with the plain version" (sample: Sample) {
  expect_same_as_plain(sample.trial())
}

test "the search agrees with the plain version at real sizes, and beyond a float's range" {
  (bits, scale) = each((u8(127), 1), (u8(255), 1), (u8(255), 5))
  sample = Sample { bits, is_power_of_two: each(true, false), shape: each(Shape.all), seed: 7 }
  expect_same_as_plain(sample.trial(scale))
}

// Reducing each of these passes through a basis with long rows that are nearly parallel, and that
// only a step too large for a matrix can shorten.
test "the search agrees with the plain version on sparse multipliers and their inverses" {
  (modulus, multiplier) = each(
    ("2^148", "242767077346133409774358615342505988305628795"),
    ("2^152", "4943235858299813297942824492938675241718324055"),
    ("2^160", "1120334131990127811380382201443231112980297436715"),
    ("2^167", "61206746625233023848345327611441379318905962682975"),
    ("2^192", "2^75+524285"),
    ("2^192", "2^75-524291"),
    ("2^256-189", "2^204-1"),
    ("2^256", "21990232555525"),
    ("2^512", "2^118+1048577"),
    ("2^607-1", "2^269+283"),
    ("2^1024", "2^134-135"),
    ("2^1024", "2^158-1190"),
    ("2^2065", "2^303-224"),
  )

  expect_same_as_plain(Trial {
    multiplier: parse_whole(multiplier) else panic("no multiplier"),
    modulus: parse_whole(modulus) else panic("no modulus"),
  })
}

// With m = a^2 + d, the lattice has (a, -1) and (d, a). For a = 2^100 their squared lengths differ
// only in the last few of 200 bits.
test "the search tells apart vectors whose lengths are equal as floats" {
  multiplier = Integer.from_int(1).shl(100)
  d = each(-2..=2)
  trial = Trial { multiplier, modulus: multiplier.pow(2).add_int(d) }
  expect lengths(trial)[0] == multiplier.pow(2).add_int(min(d * d, 1))
  expect_same_as_plain(trial)
}

test "the search finds the shorter of two vectors, however near their lengths are" {
  var rng = random.new(7)
  bits = each(60, 100, 700)
  for step_bits in 0..bits - 10 by bits / 60 {
    for sign in [-1, 1] {
      trial = samples.near_tie(edit rng, bits, Integer.from_int(sign).shl(step_bits))
      expected = plain.shortest_squared_lengths(trial.multiplier, trial.modulus, 2)
      expect lengths(trial)[0] == expected[0]
    }
  }
}

fn modeled_squared_length<n>(model: Model<n>, weights: [Int; n]) -> F64 {
  var total = 0.0
  for k in 0..n {
    var along = 0.0
    for row in k..n { along += F64(weights[row]) * model.mu[row][k] }
    total += along * along * model.squared_heights[k]
  }

  total
}

// The comment on `slack` argues that a squared length is right to 2^-27, and that two of them can't
// be out of order by more than twice that.
fn expect_accurate_from<n>(take basis: Basis<n>, edit rng: random.Rng) {
  reduced = reduce(edit basis)
  shift = reduced.model.shifts[0]
  for _ in 0..20 {
    var weights = [0; n]
    for k in 0..n {
      weights[k] = if reduced.model.shifts[k] == shift { rng.below(7) - 3 } else { 0 }
    }

    var exact = Integer.from_int(0)
    for x in basis.combination(weights) { exact = exact.add(x.mul(x)) }
    scaled = exact.divide_to_float(Integer.from_int(1).shl(2 * shift)) else panic("too long")
    error = (modeled_squared_length(reduced.model, weights) - scaled).abs()
    expect error <= scaled.ldexp(-27) and 1.0 + (1.0).ldexp(-26) < slack
  }

  if n < max_dimension { expect_accurate_from(basis.extended(reduced.link), edit rng) }
}

test "a model's squared lengths are as accurate as the margin assumes" (
  sample: Sample,
  is_huge: Bool,
) {
  Trial { multiplier, modulus } = sample.trial(scale: if is_huge { 8 } else { 1 })
  var rng = random.new(sample.seed)
  expect_accurate_from(first_basis(multiplier.magnitude, modulus.magnitude), edit rng)
}
