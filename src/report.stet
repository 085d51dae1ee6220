// Puts a scheme and its audit into words.
import unicode
import ./audit { Weakness }
import ./divisors { factor_at }
import ./mistakes { Kind }
import ./scheme { Scheme }

pub fn describe(scheme: Scheme) -> Text {
  var text = """
    Alphabet: {scheme.alphabet.text()}
    Length: {scheme.length}, with {scheme.checks.size.with_noun("check character", "check characters")} at the end

    """
  for check in scheme.checks {
    text.add(
      "Modulus {check.modulus}, weights {check.weights.map(weight => "{weight}").join(" ")}\n"
    )
  }

  text
}

pub fn describe_usable(percent: Int?) -> Text {
  estimate = percent else return "Every body can be completed."
  amount = match estimate {
    0 => "Under 1%"
    100 => "Over 99%"
    else => "About {estimate}%"
  }

  "{amount} of random bodies can be completed. No check characters fit the rest."
}

// Gives the verdict on one kind of mistake, and lists up to `limit` of its weaknesses.
pub fn verdict(scheme: Scheme, kind: Kind, weaknesses: [Weakness], limit: Int) -> Text {
  heading = "{kind.label} ({kind.meaning})"
  if weaknesses.is_empty() { return "{heading}: caught\n" }

  var rows: List<List<Text>> = [["", "at", "such as", "shift", "meant", "typed"]]
  if kind.echo is not none { rows[0].push("common divisor") }
  for weakness in weaknesses.first_items(limit) { rows.push(row(scheme, kind, weakness)) }

  var text = "{heading}: NOT caught\n{unicode.format_table(rows, [])}"
  if weaknesses.size > limit { text.add("  There are more. Raise --limit to see them.\n") }
  text
}

fn row(scheme: Scheme, kind: Kind, weakness: Weakness) -> List<Text> {
  Weakness { place, shift, meant, typed } = weakness
  var positions: List<Size> = [place.first], moves = signed(shift.first)
  if place.second != place.first {
    positions.push(place.second)
    moves.add(",{signed(shift.second)}")
  }

  before = scheme.alphabet.spell(positions.map(at => meant[at]))
  after = scheme.alphabet.spell(positions.map(at => typed[at]))
  var cells: List<Text> = [
    "",
    positions.map(at => "{at + 1}").join(","),
    "{before} -> {after}",
    moves,
    scheme.alphabet.spell(meant),
    scheme.alphabet.spell(typed),
  ]

  if kind.echo is some(echo) {
    cells.push(
      scheme.checks
        .map(check => {
          factor = factor_at(check, place, echo).abs()
          "gcd({factor}, {check.modulus}) = {factor.gcd(check.modulus)}"
        })
        .join(", ")
    )
  }

  cells
}

fn signed(number: Int) -> Text {
  if number < 0 { "{number}" } else { "+{number}" }
}
