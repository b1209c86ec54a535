// Prints the report: its heading, the counts, the ranking and any rejections.
//
// entry.stet words each entry, and batch_entry.stet writes the same words faster for a long list.
import cores
import io
import ./batch { batch_size }
import ./batch_entry { Writer }
import ./cascade { least_batch }
import ./entry
import ./grading { Accepted, needs_confirming }
import ./numerals { Page }
import ./ranking { Contest, Counts, Ranking }
import ./standings { Listing }

// How the user gave the threshold, which the heading repeats.
pub type ThresholdSource = typed(Text) | named(Accepted)

pub fn print(contest: Contest, source: ThresholdSource, ranking: Ranking) {
  io.write_stdout("{heading(contest, source)}{summary(ranking.counts)}")
  with Writers = IdleWriters {} {
    print_entries(ranking.best.size(), (start, end) => {
      var writer = Writers.take_one()
      page = ranked_entries(ranking.best, start, end, contest, edit writer)
      if take writer is some(used) { Writers.give_back(used) }
      page
    })
  }

  modulus = contest.criteria.modulus
  print_entries(ranking.rejections.size, (start, end) => {
    Page.of(ranking.rejections[start..end].map(one => entry.rejected_entry(one, modulus)).join(""))
  })
}

fn heading(contest: Contest, source: ThresholdSource) -> Text {
  criteria = contest.criteria
  threshold = match source {
    :typed(text) => text
    :named(named) => "{named.worst.rounded().to_fixed(6)} (merit of {named.multiplier})"
  }

  tested = "dimensions up to {criteria.last_dimension}, threshold {threshold}"
  if contest.generator is some(generator) {
    return "modulus {generator.modulus()}, {tested}\n"
      + "generator {generator.kind().name}, period {generator.period()}, "
      + "graded modulo {criteria.modulus}\n"
  }

  // With a generator, a multiplier that shares a factor is unfit, and can't have been named.
  warning = if source is :named(Accepted { multiplier, .. }) {
    entry.shared_factor_warning("{multiplier}", multiplier.magnitude, criteria.modulus)
  } else {
    ""
  }

  "modulus {criteria.modulus}, {tested}\n{warning}"
}

// Says what became of the candidates, including those that aren't listed.
fn summary(counts: Counts) -> Text {
  candidates = counts.candidates().with_noun("candidate", "candidates")
  var text = "{candidates}: {counts.accepted.with_commas()} accepted, "
  text.add("{counts.rejected().with_commas()} rejected\n")
  if counts.unfit > 0 {
    text.add("  {counts.unfit.with_commas()} rejected as unfit\n")
  }

  for dimension, count in counts.rejected_in {
    if count > 0 {
      text.add("  {count.with_commas()} rejected in dimension {dimension}\n")
    }
  }

  text
}

// Even a short list is cut into this many ranges, so that every core has some.
const least_range_count = 16

// Formats entries on all cores, a range at a time, and writes each range while later ones are made.
fn print_entries(count: Size, format: concurrent fn(Size, Size) -> Page) {
  size = (count / least_range_count).clamp(1, batch_size)
  starts = List.filled_by(count.ceil_div(size), at => at * size)
  _ = cores.fold(
    starts,
    :in_order,
    (),
    start => format(start, min(start + size, count)),
    (edit _, take page) => io.write_stdout(page.text()),
  )
}

// A writer is costly to set up, so the cores pass a few around.
type IdleWriters { writers: List<Writer> = [] }

fn IdleWriters.take_one(edit self) -> Writer? { @writers.pop() }

fn IdleWriters.give_back(edit self, take writer: Writer) { @writers.push(writer) }

locked port Writers = IdleWriters { take_one, give_back }

// Returns the entries that come after the first `start`, up to place `end`. `writer` is none at
// first, and can be passed again for the same contest.
fn ranked_entries(
  listing: Listing,
  start: Size,
  end: Size,
  contest: Contest,
  edit writer: Writer?,
) -> Page {
  require start < end <= start + batch_size

  // An entry that needs confirming is only ever written from vectors that have been.
  claim before entry.accepted_entry(place, accepted, _) {
    if needs_confirming(place, contest.criteria.modulus) { contest.criteria.is_confirmed(accepted) }
  }

  claim before Writer.prepend_entry(_, _, _, first, at, _) {
    not needs_confirming(first + at + 1, contest.criteria.modulus)
  }

  criteria = contest.criteria
  if writer is none and end - start >= least_batch and contest.plan is some(plan) {
    writer = Writer(plan, criteria.modulus)
  }

  var page = Page((end - start) * (writer?.entry_size else 0))
  if edit writer is some(active) { active.find(listing, start, end - start) }
  for at in reverse 0..end - start {
    is_to_confirm = needs_confirming(start + at + 1, criteria.modulus)
    if not is_to_confirm
        and edit writer is some(active)
        and active.prepend_entry(edit page, listing, start, at, criteria) {
      continue
    }

    graded = listing.entrant(start + at).evidence(criteria)
    accepted = if is_to_confirm { criteria.confirm(graded.multiplier) } else { graded }
    text = entry.accepted_entry(start + at + 1, accepted, criteria.modulus)
    page.make_room(text.size)
    page.prepend(text)
  }

  page
}
