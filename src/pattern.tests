import ./alphabet { Foreign }
import ./samples { Sample, Stroke }
import ./search { solutions }

test "a pattern has legible, smudged and doubtful characters" {
  expect parse_pattern(Alphabet.parse("0-9A-F"), "1?-[8b] [0]f")
    == [:known(1), :unknown, :one_of([8, 11]), :one_of([0]), :known(15)]
}

test "brackets that don't hold plain choices are refused" {
  digits = Alphabet.parse("0-9")
  expect parse_pattern(digits, each("1[2", "1]2", "1[]2", "[1]]")) fails BadBrackets {}
  expect parse_pattern(digits, each("[0-9]", "[1[2]]", "[1?]", "1X")) fails Foreign { .. }
}

test "a smudged code that's typed in any way has the readings that fit it" (
  sample: Sample,
  pick: u16,
  strokes: [Stroke; 5],
) {
  scheme = sample.scheme()
  smudged = sample.smudge(pick, strokes)
  expect solutions(scheme, parse_pattern(scheme.alphabet, smudged.typed), 1000) == smudged.fitting
}
