// Enters the multiplier on each line of some text. Blank lines are skipped, and # begins a comment.
import masks
import ./batch { batch_size }
import ./batch_numbers { NumberReader, padding }
import ./numbers { parse_whole }
import ./ranking { Heat, Tally }

// The tally of some lines. If one can't be read, it's the last that's counted.
pub data Outcome { tally: Tally, line_count: Int, has_bad_line: Bool }

pub type LineReader {
  heat: Heat,
  numbers: NumberReader? = none,
  line_count: Int = 0,
  has_bad_line: Bool = false,
}

pub fn LineReader.new(take heat: Heat) -> LineReader { LineReader { heat } }

pub fn LineReader.finish(take self) -> Outcome {
  LineReader { heat, line_count, has_bad_line, .. } = take self
  Outcome { tally: heat.finish(), line_count, has_bad_line }
}

// Line breaks are found this many at a time, or a few more.
const breaks_per_pass = 4 * batch_size

// Text is searched a block at a time, with a bit of a u64 for each byte.
const block_size = 64

// Storing this many at a time, whether they're there or not, saves mispredicting how many there
// are.
const breaks_per_store = 4

// The last block of a pass can be all line feeds, and its last store can reach past them.
const max_breaks = breaks_per_pass + block_size + breaks_per_store

// Enters the lines from `start` on, the last of which ends with a line feed like the rest. What
// comes before `start` is only padding.
pub fn LineReader.enter(edit self, text: [u8], start: Size) {
  require padding <= start <= text.size

  var breaks: [Size; max_breaks] = [start - 1; max_breaks]
  var count: Size = 1, scanned = start
  while not @has_bad_line and (scanned < text.size or count > 1) {
    find_breaks(text, edit scanned, edit breaks, edit count)
    line_count = min(count - 1, breaks_per_pass)
    for first in 0..line_count by batch_size {
      @enter_batch(text, breaks[first..=min(first + batch_size, line_count)])
    }

    count -= line_count
    breaks.copy_items(line_count, 0, count)
  }
}

// Adds to `breaks` until it has enough for a pass, or the text ends.
simd fn find_breaks(
  text: [u8],
  edit scanned: Size,
  edit breaks: [Size; max_breaks],
  edit count: Size,
) {
  var at = scanned, size = count
  while size <= breaks_per_pass and at + block_size <= text.size {
    block = text[at..at + block_size]
    var found = masks.bitmask_x64(k => block[k] == '\n')
    end = size + found.count_ones()

    while size < end {
      for k in 0..breaks_per_store {
        breaks[size + k] = at + masks.first_set_bit(found)
        found = masks.clear_first_set_bit(found)
      }

      size += breaks_per_store
    }

    (at, size) = (at + block_size, end)
  }

  while size <= breaks_per_pass and at < text.size {
    breaks[size] = at
    size += Int(text[at] == '\n')
    at += 1
  }

  (scanned, count) = (at, size)
}

spec fn is_blank(line: [u8]) -> Bool { line.cut('#').0.trim().size == 0 }

// How many of the first `count` lines between the breaks are blank.
spec fn blanks_in(text: [u8], breaks: [Size], count: Int) -> Int {
  range_list(0, count).count(at => {
    0 <= at < breaks.size - 1
      and breaks[at] < breaks[at + 1] <= text.size
      and is_blank(text[breaks[at] + 1..breaks[at + 1]])
  })
}

fn LineReader.enter_batch(edit self, text: [u8], breaks: [Size]) {
  require 2 <= breaks.size <= batch_size + 1
  spec line_count = breaks.size - 1
  spec all_entered = (old @heat).count() + line_count

  // No line is entered twice, and none is passed over unless it's blank or there's an error.
  claim @heat.count() <= all_entered
  claim @has_bad_line or @heat.count() >= all_entered - blanks_in(text, breaks, line_count)
  claim if old @has_bad_line { @has_bad_line }

  if @has_bad_line { return }

  count = breaks.size - 1
  var unread = u64.max_value() >> (64 - count)
  prove unread.count_ones() == count by bits
  @heat.prepare_for(count)
  if @numbers is none and @heat.sieve is some(sieve) { @numbers = NumberReader(sieve.plan()) }
  if edit @numbers is some(numbers) {
    readable = numbers.read(text, breaks) & unread
    @heat.enter_batch(edit numbers.digits, readable)
    unread &= ~readable
  }

  spec var done = 0
  while unread != 0 {
    invariant 0 <= done <= count and every k in 0..64 {
      if has_bit(unread, k) { done <= k < count }
    }

    invariant @heat.count() - (old @heat).count() + unread.count_ones() <= count
    invariant @heat.count() - (old @heat).count() + unread.count_ones()
      >= count - blanks_in(text, breaks, done)

    at = masks.first_set_bit(unread)
    prove masks.clear_first_set_bit(unread).count_ones() == unread.count_ones() - 1 by bits
    prove blanks_in(text, breaks, done) <= blanks_in(text, breaks, at)
    spec done = at + 1
    unread = masks.clear_first_set_bit(unread)
    if not @enter_line(text[breaks[at] + 1..breaks[at + 1]]) {
      (@line_count, @has_bad_line) = (@line_count + at + 1, true)
      return
    }
  }

  @line_count += count
}

// Returns false if the line can't be read.
fn LineReader.enter_line(edit self, line: [u8]) -> Bool {
  claim @heat.count() == (old @heat).count() + Int(result and not is_blank(line))
  claim @has_bad_line == old @has_bad_line

  // If a file's lines end with lone carriage returns, the rest of them would pass for a comment.
  (number, comment) = line.cut('#')
  if comment is some(words) and words.trim_end().has('\r') { return false }

  text = number.trim().utf8() else return false
  if not text.is_empty() { @heat.enter(parse_whole(text) else return false) }
  true
}
