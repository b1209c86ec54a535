// Writes many entries of a ranking, exactly as `entry.accepted_entry` would, from the vectors that
// a finder gives. It declines any entry that floats can't settle.
import big { Nat }
import ./cascade { Plan }
import ./digits { bits_at, most_decimal_digits }
import ./finder { Finder }
import ./grading { Criteria, Modulus }
import ./lanes { Lane, Lanes, all_lanes, each_lane, if_less, lane_count, where_less, zeros }
import ./numerals { Numeral, Numerals, Page, characters_of, words_for }
import ./entry
import ./standings { Listing }
import ./wholes { each_whole, rounded }

// One line of a table, for each lane.
type Row {
  merit: [u64; lane_count],  // The characters of millionths.
  gap: [u64; lane_count],    // The characters of hundredths.
  gap_length: [Int; lane_count],
  squared_length: Numeral,
}

// What has been worked out for one group.
type Figures {
  group: Int,
  sure: u64,  // A bit for each lane that these are right for.
  place: Numeral,
  multiplier: Numeral,
  worst: Lanes,  // The worst dimension.
}

pub type Writer {
  finder: Finder,
  pub readonly entry_size: Size,  // No entry is longer than this.
  best_squared_lengths: List<F64>,
  screened: u64 = 0,  // A bit for each of the batch that the finder was given.
  figures: Figures? = none,
  numerals: Numerals = Numerals(),
  rows: List<Row> = [],
  coordinates: List<Numeral> = [],  // Those of each row in turn.
}

// Apart from long numbers, an entry's first line has at most 64 bytes, a warning has 47, and the
// titles of the columns have 60. This is their sum, rounded up.
const top_text_size = 200

// Apart from long numbers, a row has at most 47 bytes of figures, spaces and brackets. Each of up
// to 8 coordinates adds 4, for its sign, its separator and a digit that's partly used.
const row_text_size = 80

fn most_entry_size(plan: Plan) -> Size {
  digits = most_decimal_digits(plan.width)

  // The top has the multiplier twice, and a title that's as wide as a squared length. A row has a
  // squared length, and coordinates that together are no longer than the modulus.
  (top, row) = (top_text_size + 3 * digits, row_text_size + 2 * digits)
  top + (plan.last_dimension - 1) * row
}

pub fn Writer.new(plan: Plan, modulus: Modulus) -> Writer {
  Writer {
    finder: Finder(plan, modulus),
    entry_size: most_entry_size(plan),
    best_squared_lengths: List.filled_by(
      plan.last_dimension - 1,
      at => plan.best_squared_length(at + 2),
    ),
  }
}

// Finds the vectors of up to a batch of entries, for `prepend_entry`.
pub fn Writer.find(edit self, listing: Listing, first: Size, count: Size) {
  (@screened, @figures) = (0, none)
  var multipliers = List<[u64]>()
  for at in 0..count {
    if listing.entrant(first + at) is :screened(limbs) {
      // One that was graded exactly keeps its lane, with a copy of the next multiplier in it.
      multipliers.grow_to(at + 1, limbs)
      @screened |= u64(1) << at
    }
  }

  if @screened != 0 { @finder.find(multipliers) }
}

// Returns false, and writes nothing, if floats can't settle the entry.
pub fn Writer.prepend_entry(
  edit self,
  edit page: Page,
  listing: Listing,
  first: Size,
  at: Size,
  criteria: Criteria,
) -> Bool {
  (group, lane) = (at / lane_count, at % lane_count)
  if (@screened >> at) & 1 == 0 or (@finder.groups[group].found >> lane) & 1 == 0 { return false }

  if @figures?.group != group { @work_out(group, first + group * lane_count + 1) }
  some(figures) = @figures else panic("no figures")
  :screened(limbs) = listing.entrant(first + at) else panic("not screened")
  if (figures.sure >> lane) & 1 == 0 { return false }

  page.make_room(@entry_size)
  @prepend_table(edit page, lane)
  if not @is_surely_coprime(group, lane) {
    page.prepend(entry.shared_factor_warning("it", Nat.from_limbs(limbs), criteria.modulus))
  }

  dimension = figures.worst.of[lane].to_int(2, 8) else panic("no worst dimension")
  page.prepend([u8(dimension) + '0', '\n'])
  page.prepend(", worst in dimension ")
  prepend_merit(edit page, @rows[dimension - 2].merit[lane])
  page.prepend("): merit ")
  page.prepend_hexadecimal(limbs)
  page.prepend(" (0x")
  page.prepend_number(@numerals, figures.multiplier, lane)
  page.prepend(". ")
  page.prepend_number(@numerals, figures.place, lane)
  page.prepend("\n")
  true
}

fn Writer.prepend_table(self, edit page: Page, lane: Lane) {
  var gap_width = 0, length_width = "squared length".size
  for row in @rows {
    gap_width = max(gap_width, row.gap_length[lane])
    length_width = max(length_width, row.squared_length.lengths[lane])
  }

  var left = @coordinates.size
  for at, row in reverse @rows {
    page.prepend(")\n")
    for column in reverse 0..at + 2 {
      left -= 1
      page.prepend_number(@numerals, @coordinates[left], lane)
      if column > 0 { page.prepend(", ") }
    }

    page.prepend("  (")
    page.prepend_number(@numerals, row.squared_length, lane)
    page.prepend_spaces(2 + length_width - row.squared_length.lengths[lane])
    page.prepend_word(row.gap[lane], 2)
    page.prepend(".")
    page.prepend_word(row.gap[lane] <<% 16, row.gap_length[lane] - "2^-.00".size)
    page.prepend("2^-")
    page.prepend_spaces(2 + gap_width - row.gap_length[lane])
    prepend_merit(edit page, row.merit[lane])
    page.prepend([' ', ' ', ' ', ' ', u8(at + 2) + '0', ' ', ' '])
  }

  page.prepend("squared length  shortest vector\n")
  page.prepend_spaces(2 + length_width - "squared length".size)
  page.prepend("gap")
  page.prepend_spaces(2 + gap_width - "gap".size)
  page.prepend("  dim     merit")
}

inline fn prepend_merit(edit page: Page, millionths: u64) {
  page.prepend_word(millionths, 6)
  page.prepend(".")
  page.prepend_word(millionths <<% 48, 1)
}

// A factor of both the multiplier and the modulus divides every vector's first coordinate. Those of
// the last few dimensions are small, and seldom have one in common.
fn Writer.is_surely_coprime(self, group: Int, lane: Lane) -> Bool {
  var common = 0
  for vectors in reverse @finder.groups[group].vectors {
    if vectors.coordinates[0].size > 2 { break }

    first = rounded(vectors.coordinates[0]).of[lane]
    common = common.gcd(first.to_int() else panic("not a coordinate"))
    if common == 1 { return true }
  }

  false
}

// A merit or a gap that's worked out here differs from entry.stet's by far less than this fraction
// of itself.
const relative_figure_error = 1e-11

simd fn Writer.work_out(edit self, group: Int, first_place: Size) {
  evidence = @finder.groups[group]
  @numerals.clear()
  @rows.clear()
  @coordinates.clear()

  var sure: u64 = 0xff, least = all_lanes(2.0), second_least = all_lanes(3.0), worst = zeros()
  for at, vectors in evidence.vectors {
    best = @best_squared_lengths[at]
    word_count = words_for(best.sqrt())
    for coordinate in vectors.coordinates {
      @coordinates.push(@numerals.add(coordinate, word_count))
    }

    squared_length = rounded(vectors.squared_length)
    merit = each_lane(k => (squared_length.of[k] / best).sqrt())
    second_least = second_least.or_lower(least.or_higher(merit))
    worst = if_less(merit, least, all_lanes(F64(at + 2)), worst)
    least = least.or_lower(merit)

    millionths = surely_rounded(merit * 1e6, edit sure)
    hundredths = surely_rounded(each_lane(k => squared_length.of[k].log2()) * 50.0, edit sure)
    var gap_length = [0; lane_count]
    for k in 0..lane_count {
      gap_length[k] = "2^-0.00".size + Int(hundredths.of[k] >= 1e3) + Int(hundredths.of[k] >= 1e4)
    }

    @rows.push(Row {
      merit: characters_of(millionths),
      gap: characters_of(hundredths),
      gap_length,
      squared_length: @numerals.add(vectors.squared_length, words_for(best)),
    })
  }

  sure &= where_less(least * (1.0 + relative_figure_error), second_least)
  place = List.filled_by(3, at => each_whole(k => bits_at([u64(first_place + k)], at)))
  @figures = Figures {
    group,
    sure,
    place: @numerals.add(place, words_for(F64(first_place + lane_count))),
    multiplier: @numerals.add(evidence.multiplier, words_for((1.0).ldexp(@finder.plan.width))),
    worst,
  }
}

// Clears the bit of any lane that's too near a half to call.
inline fn surely_rounded(number: Lanes, edit sure: u64) -> Lanes {
  nearest = number.rounded()
  sure &= where_less((number - nearest).abs() + number * relative_figure_error, all_lanes(0.5))
  nearest
}
