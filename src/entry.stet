// The text of one candidate's entry in the report.
import big { Integer, Nat }
import ./generator { Flaw }
import ./grading { Accepted, merit_of }
import ./lattice { Vector }
import ./merit { log2 }
import ./ranking { Rejection }

pub fn accepted_entry(place: Int, accepted: Accepted, modulus: Integer) -> Text {
  worst = accepted.worst
  heading = "{place}. {name(accepted.multiplier)}: "
    + "merit {worst.rounded().to_fixed(6)}, worst in dimension {worst.dimension}"
  warning = shared_factor_warning("it", accepted.multiplier.magnitude, modulus)
  "\n{heading}\n{warning}{evidence(accepted.vectors, modulus)}"
}

// The spectral test can't see a shared factor, and such a generator falls into a subset of its
// values for good. `subject` is what to call the multiplier. If they share none, this is empty.
pub fn shared_factor_warning(subject: Str, multiplier: Nat, modulus: Integer) -> Text {
  if multiplier.gcd(modulus.magnitude).to_u64() == 1 { return "" }
  "  warning: {subject} shares a factor with the modulus\n"
}

pub fn rejected_entry(rejection: Rejection, modulus: Integer) -> Text {
  match rejection {
    :unfit(unfit) => "\nrejected {name(unfit.multiplier)} as unfit: {reason(unfit.flaw)}\n"
    :below_threshold(rejected) => {
      heading = "rejected {name(rejected.multiplier)} in dimension {rejected.vector.dimension()}"
      "\n{heading}\n{evidence([rejected.vector], modulus)}"
    }
  }
}

pub fn reason(flaw: Flaw) -> Text {
  match flaw {
    :no_full_period => "it doesn't give the full period"
    :not_5_modulo_8 => "it isn't 5 modulo 8"
    :short_period(period) => "its period is {period}"
  }
}

fn name(multiplier: Integer) -> Text { "{multiplier} (0x{multiplier.to_radix(16)})" }

const titles: [Str; 4] = ["dim", "merit", "gap", "squared length"]

// A table with a row for each vector.
fn evidence(vectors: [Vector], modulus: Integer) -> Text {
  rows = vectors.map(vector => measures(vector, modulus))
  var widths = titles.map(title => title.size)
  for row in rows {
    for column, cell in row { widths[column] = max(widths[column], cell.size) }
  }

  var text = ""
  for column, title in titles { text.add("  {title.pad_start(widths[column])}") }
  text.add("  shortest vector\n")
  for at, row in rows {
    for column, cell in row { text.add("  {cell.pad_start(widths[column])}") }
    text.add("  ({vectors[at].coordinates.map(x => x.decimal()).join(", ")})\n")
  }

  text
}

fn measures(vector: Vector, modulus: Integer) -> [Text; 4] {
  [
    "{vector.dimension()}",
    merit_of(vector, modulus).rounded().to_fixed(6),
    "2^-{(log2(vector.squared_length) / 2.0).to_fixed(2)}",
    vector.squared_length.decimal(),
  ]
}
