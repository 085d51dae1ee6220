// Puts a scheme and its audit into words.
import unicode
import ./audit { Weakness, is_caught, shows, slips_through, weaknesses }
import ./completion { can_complete_every_body, sample_size, usable_share }
import ./divisors { factor_at }
import ./mistakes { Kind, LookAlikes, Place }
import ./scheme { Scheme }

pub fn describe(scheme: Scheme) -> Text {
  var text = """
    Alphabet: {scheme.alphabet.text()}
    Length: {scheme.length}, with {scheme.checks.size.with_noun("check character", "check characters")} at the end

    """
  for check in scheme.checks {
    text.add(
      "Modulus {check.modulus}, weights {check.weights.map(weight => "{weight}").join(" ")}\n"
    )
  }

  text
}

pub fn describe_usable(scheme: Scheme) -> Text {
  claim if result.starts_with("Every") { can_complete_every_body(scheme) }
  claim if result.ends_with("fit the rest.") { not can_complete_every_body(scheme) }

  amount = match usable_share(scheme) {
    :every_body => return "Every body can be completed."
    :whole_sample => {
      tried = "All {sample_size.with_commas()} random bodies that were tried"
      return "{tried} can be completed, but that's no promise for others."
    }
    :percent(0) => "Under 1%"
    :percent(100) => "Over 99%"
    :percent(estimate) => "About {estimate}%"
  }

  "{amount} of random bodies can be completed. No check characters fit the rest."
}

pub data Verdict { is_caught: Bool, text: Text }

// The text says "caught", and nothing more, if no instance of this kind can pass. Otherwise it says
// "NOT caught".
pub spec fn tells_truth(scheme: Scheme, look_alikes: LookAlikes, kind: Kind, text: Str) -> Bool {
  if is_caught(scheme, look_alikes, kind) {
    text == "{kind.label} ({kind.meaning}): caught"
  } else {
    text.starts_with("{kind.label} ({kind.meaning}): NOT caught\n")
  }
}

// The row spells two valid codes that differ by one mistake of this kind, at the positions it
// names.
spec fn row_shows(scheme: Scheme, look_alikes: LookAlikes, kind: Kind, cells: [Text]) -> Bool {
  cells.size >= 6 and any place: Place, meant: List<Int>, typed: List<Int> {
    (first, second) = (place.first + 1, place.second + 1)
    slips_through(scheme, look_alikes, kind, place, meant, typed)
      and (if first == second { cells[1] == "{first}" } else { cells[1] == "{first},{second}" })
      and scheme.alphabet.spells(cells[4], meant)
      and scheme.alphabet.spells(cells[5], typed)
  }
}

// Gives the verdict on one kind of mistake, and lists up to `limit` of its weaknesses.
pub fn verdict(scheme: Scheme, look_alikes: LookAlikes, kind: Kind, limit: Int) -> Verdict {
  require limit >= 1
  claim result.is_caught == is_caught(scheme, look_alikes, kind)
  claim tells_truth(scheme, look_alikes, kind, result.text)

  // "NOT caught" comes with a table of at least one weakness, and each has two codes that show it.
  claim if not result.is_caught {
    any unicode.format_table(_, _) returned columns {
      result.text.starts_with("{kind.label} ({kind.meaning}): NOT caught\n{columns.trim_end()}")
    }
  }

  claim before unicode.format_table(table_rows, _) {
    2 <= table_rows.size <= limit + 1
      and every at in 1..table_rows.size { row_shows(scheme, look_alikes, kind, table_rows[at]) }
  }

  // Asking for one more shows whether the list is whole.
  found = weaknesses(scheme, look_alikes, kind, limit + 1)
  heading = "{kind.label} ({kind.meaning})"
  if found.is_empty() {
    return Verdict { is_caught: true, text: "{heading}: caught" }
  }

  var rows: List<List<Text>> = [["", "at", "such as", "shift", "meant", "typed"]]
  if kind.echo is not none { rows[0].push("common divisor") }
  for weakness in found.first_items(limit) { rows.push(row(scheme, kind, weakness)) }

  var text = "{heading}: NOT caught\n{unicode.format_table(rows, []).trim_end()}"
  if found.size > limit { text.add("\n  There are more. Raise --limit to see them.") }
  Verdict { is_caught: false, text }
}

fn row(scheme: Scheme, kind: Kind, weakness: Weakness) -> List<Text> {
  claim every look_alikes: LookAlikes {
    if shows(scheme, look_alikes, kind, weakness) { row_shows(scheme, look_alikes, kind, result) }
  }

  Weakness { place, shift, meant, typed } = weakness
  var positions: List<Size> = [place.first], moves = signed(shift.first)
  if place.second != place.first {
    positions.push(place.second)
    moves.add(",{signed(shift.second)}")
  }

  before = scheme.alphabet.spell(positions.map(at => meant[at]))
  after = scheme.alphabet.spell(positions.map(at => typed[at]))
  var cells: List<Text> = [
    "",
    positions.map(at => "{at + 1}").join(","),
    "{before} -> {after}",
    moves,
    scheme.alphabet.spell(meant),
    scheme.alphabet.spell(typed),
  ]

  if kind.echo is some(echo) {
    cells.push(
      scheme.checks
        .map(check => {
          factor = factor_at(check, place, echo).abs()
          "gcd({factor}, {check.modulus}) = {factor.gcd(check.modulus)}"
        })
        .join(", ")
    )
  }

  cells
}

fn signed(number: Int) -> Text {
  if number < 0 { "{number}" } else { "+{number}" }
}
