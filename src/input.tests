import big { Integer }
import system { FakeDisk }
import ./grading { Criteria }
import ./numbers { parse_whole }
import ./ranking { Keep }

with Fs, Disk, FileInfo, FileControl = FakeDisk.new()

type Line =
  | decimal(u64)
  | hexadecimal(u64)
  | too_wide(u64)
  | padded(u8)
  | power(u8)
  | blank
  | comment(u8)
  | crlf(u32)
  | crlf_comment(u8)
  | bad

fn Line.text(self) -> Text {
  match self {
    :decimal(n) => "{n}"
    :hexadecimal(n) => "0x{n.hex(1)}"
    :too_wide(n) => "0x1{n.hex(16)}"
    :padded(n) => " {n}\t# {n}"
    :power(n) => "2^{n % 70}+1"
    :blank => ""
    :comment(n) => "#{"é".repeat(n)}"
    :crlf(n) => "{n}\r"
    :crlf_comment(n) => "{n} #{" ".repeat(n % 2)}\r"
    :bad => "0x12g"
  }
}

fn contest() -> Contest { Contest(Criteria(Integer.from_int(1).shl(64), 2), Keep {}) }

// Returns the multipliers in order of size, or the number of the first bad line.
type Reading = multipliers(List<Integer>) | bad_line(Int)

fn in_order(take multipliers: List<Integer>) -> Reading {
  multipliers.sort_with((a, b) => a.compare(b) < 0)
  :multipliers(multipliers)
}

fn plain_reading(lines: [Text]) -> Reading {
  var multipliers = List<Integer>()
  for at, line in lines {
    text = line.cut('#').0.trim()
    if not text.is_empty() {
      multipliers.push(parse_whole(text) else return :bad_line(at + 1))
    }
  }

  in_order(multipliers)
}

fn reading_of(rules: Contest, take tally: Tally) -> Reading {
  best = rules.finish(tally).best
  in_order(List.filled_by(best.size(), at => best.entrant(at).evidence(rules.criteria).multiplier))
}

fn read_in_ranges(file: io.File, range_size: Size, first_chunk_size: Size) -> Reading {
  rules = contest()
  var tally = rules.new_tally(), line_count = 0
  for from in 0..=file.size() by range_size {
    var reader = LineReader(rules.start_heat(0.0))
    enter_range(file, Range { from, to: from + range_size }, first_chunk_size, edit reader)
    outcome = reader.finish()
    line_count += outcome.line_count
    if outcome.has_bad_line { return :bad_line(line_count) }
    rules.join(edit tally, take outcome.tally)
  }

  reading_of(rules, tally)
}

type Chunk = Int where 1 <= it <= 900

test "each line of a file is read once, wherever its ranges and chunks end" (
  lines: [Line; 30],
  is_clean: Bool,
  has_mark: Bool,
  has_last_break: Bool,
  range_size: Chunk,
  first_chunk_size: Chunk,
) {
  texts = lines.filter(line => not is_clean or line is not :bad).map(line => line.text())
  Fs.files["in"] = concat([
    if has_mark { "\u{feff}" } else { "" },
    texts.join("\n"),
    if has_last_break { "\n" } else { "" },
  ])
  expect read_in_ranges(io.open("in"), range_size + 15, first_chunk_size) == plain_reading(texts)
}

type Break = Int where 1 <= it < 30

// Whoever wrote the file sees the same lines, whichever of the two characters ends one.
test "a line that ends with a lone carriage return is refused, or else loses no multiplier" (
  lines: [Line; 30],
  at: Break,
  range_size: Chunk,
) {
  texts = lines.map(line => if line is :bad { "" } else { line.text() })
  Fs.files["in"] = concat([texts[..at].join("\n"), "\r", texts[at..].join("\n")])
  reading = read_in_ranges(io.open("in"), range_size + 15, chunk_size)
  expect reading == :bad_line(at) or reading == plain_reading(texts)
}

test "the cores read a file of many pieces as one reader would" {
  var texts = List.filled_by(2500, at => {
    n = u64(at) *% 0x9e37_79b9_7f4a_7c15
    if at % 97 == 0 { "" } else if at < 1200 { "{n}" } else { "0x{n.hex(1)}" }
  })

  for at in each([], [2400], [1300, 2400]) { texts[at] = "?" }
  Fs.files["in"] = concat([texts.join("\n")])
  rules = contest()
  reading = reading_of(rules, enter_file(rules, io.open("in"))) catch BadLine(bad) {
    :bad_line(bad.line_number)
  }

  expect reading == plain_reading(texts)
}

test "a pass has room for its breaks, however many a block of blank lines adds" {
  var texts = List<Text>()
  texts.grow_to(600, "")
  (texts[0], texts[599]) = ("#".repeat(each(0..=64)), "5")
  Fs.files["in"] = concat([texts.join("\n")])
  expect read_in_ranges(io.open("in"), 1000, chunk_size) == plain_reading(texts)
}

test "the ranges cover a file" {
  size = each(0, 1, 8192, 8193, 1 << 30)
  var from: Size = 0, end = 0
  while next_range(edit from, size) is some(range) {
    expect range.from == end and range.from < range.to
    end = range.to
  }

  expect end == no_end
}
