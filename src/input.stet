// Shares standard input among the cores, a piece at a time. Each core reads its own pieces of a
// file.
import cores
import io
import ./batch_numbers { padding }
import ./lines { LineReader }
import ./ranking { Contest, Tally }

pub data BadLine { line_number: Int }

// Returns the tally of all the lines, or fails at the first that can't be read.
pub fn enter_input(contest: Contest) -> Tally {
  is_screened = contest.plan is not none
  if is_screened and io.open_stdin() is some(file) { return enter_file(contest, file) }

  // Without a sieve, reading takes little of the time, and one line can be work enough for a core.
  stream = Stream { reader: io.stdin(), least_size: if is_screened { least_to_screen } else { 1 } }
  enter_pieces(contest, stream, Stream.next, (piece, edit reader) => {
    reader.enter(piece.text, piece.start)
  })
}

// Pieces start small and grow with the input. So even a short input keeps every core busy, and the
// floor has risen before the large ones begin.
fn piece_size(position: Size, least: Size) -> Size {
  min(max(position / 16, least), max_piece_size)
}

// A piece of a pipe is held in memory until a core is done with it.
const max_piece_size = 1 << 21

// A sieve needs a few batches of lines to be worth setting up.
const least_to_screen = 1 << 13

type Progress { tally: Tally, line_count: Int = 0 }

// The floor of the pieces so far. A piece that starts from an older one only takes longer.
type LatestFloor { value: F64 = 0.0 }

fn LatestFloor.get(self) -> F64 { @value }

fn LatestFloor.set(edit self, value: F64) { @value = value }

locked port Floor = LatestFloor { get, set }

fn enter_pieces<Source: Owned, Piece: Owned>(
  contest: Contest,
  take source: Source,
  next: concurrent fn(edit Source) -> Piece? fails io.Error,
  enter: concurrent fn(Piece, edit LineReader) fails io.Error,
) -> Tally {
  with Floor = LatestFloor {} {
    (done, _) = cores.fold_stream(
      source,
      (edit from) => next(edit from),
      :in_order,
      Progress { tally: contest.new_tally() },
      piece => {
        var reader = LineReader(contest.start_heat(Floor.get()))
        enter(piece, edit reader)
        reader.finish()
      },
      (edit progress, take outcome) => {
        progress.line_count += outcome.line_count
        if outcome.has_bad_line { fail BadLine { line_number: progress.line_count } }
        contest.join(edit progress.tally, take outcome.tally)
        Floor.set(progress.tally.floor)
      },
    )

    take done.tally
  }
}

const byte_order_mark: [u8; 3] = [0xef, 0xbb, 0xbf]

type Stream { reader: io.Reader, least_size: Size, position: Size = 0 }

// Whole lines, from `start` on.
type Lines { text: List<u8>, start: Size }

// Waits for no more than one whole line, so that a bad one is reported as soon as it arrives.
fn Stream.next(edit self) -> Lines? {
  var searched: Size = 0
  while @reader.fill(searched + 1) > searched and not @reader.buffered()[searched..].has('\n') {
    searched = @reader.buffered().size
  }

  arrived = @reader.buffered()
  if arrived.is_empty() { return none }

  wanted = arrived.first_items(piece_size(@position, @least_size))
  size = ((wanted.find_last('\n') else arrived.find('\n')) else arrived.size - 1) + 1
  has_mark = @position == 0 and arrived.starts_with(byte_order_mark)
  var text = List<u8>()
  text.reserve(padding + size + 1)
  text.grow_to(padding, 0)
  text.extend(arrived[..size])
  if text.last() != '\n' { text.push('\n') }
  @reader.skip(size)
  @position += size
  Lines { text, start: padding + if has_mark { byte_order_mark.size } else { 0 } }
}

// A piece of a file has the lines that start in this range.
data Range { from: Size, to: Size }

fn enter_file(contest: Contest, file: io.File) -> Tally {
  size = file.size()
  enter_pieces(
    contest,
    Size(0),
    (edit from) => next_range(edit from, size),
    (range, edit reader) => { enter_range(file, range, chunk_size, edit reader) },
  )
}

// The last range has no end, since a file can turn out longer than its size.
const no_end: Size = 1 << 56

fn next_range(edit from: Size, file_size: Size) -> Range? {
  if from == no_end { return none }

  // They shrink again near the end, so that the cores finish together.
  size = piece_size(min(from, 2 * (file_size - from)), least_to_screen)
  range = Range { from, to: if size < file_size - from { from + size } else { no_end } }
  from = range.to
  range
}

// This much is read at a time, and stays in a core's cache.
const chunk_size = 1 << 16

fn enter_range(file: io.File, range: Range, first_chunk_size: Size, edit reader: LineReader) {
  var buffer = List.filled(padding + min(first_chunk_size, range.to - range.from + 128) + 1, u8(0))
  var at = first_line_start(file, range, edit buffer[..min(buffer.size, 1024)]) else return
  while at < range.to {
    room = buffer.size - padding - 1
    size = file.read_at(at, edit buffer[padding..padding + room])
    if size == 0 { return }

    // This ends a last line that has no line feed, and is otherwise left out.
    buffer[padding + size] = '\n'
    arrived =
      buffer[padding..padding + size + Int(size < room and buffer[padding + size - 1] != '\n')]
    last = min(range.to - 1 - at, arrived.size)
    if (arrived[last..].find('\n').map(past => last + past) else arrived.find_last('\n'))
        is some(end) {
      reader.enter(buffer[..=padding + end], padding)
      if size < room and end + 1 >= size { return }
      at += end + 1
    } else {
      buffer.grow_by(room, 0)
    }
  }
}

// Returns none if no line starts in the range.
fn first_line_start(file: io.File, range: Range, edit scratch: [u8]) -> Size? {
  if range.from == 0 {
    size = file.read_at(0, edit scratch)
    return if scratch[..size].starts_with(byte_order_mark) { byte_order_mark.size } else { 0 }
  }

  var at = range.from - 1
  while at < range.to - 1 {
    size = file.read_at(at, edit scratch)
    if size == 0 { break }
    if scratch[..size].find('\n') is some(found) { return at + found + 1 }
    at += size
  }

  none
}
