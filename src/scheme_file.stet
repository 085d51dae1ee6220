// A scheme as it's saved: JSON that people can edit, and that other programs can check codes by.
import json { Json }
import ./alphabet { Alphabet }
import ./concerns { Concerns }
import ./scheme { Check, Modulus, Scheme, Weight, max_length }

// A scheme, with the mistakes that it's meant to catch.
pub data SchemeFile { scheme: Scheme, concerns: Concerns }

data SavedScheme {
  alphabet: Text,
  mistakes: List<Text> = [],
  look_alikes: List<Text> = [],
  checks: List<SavedCheck>,
}

data SavedCheck { modulus: Modulus, weights: List<Weight> }

SavedScheme is Json { is_saved = true }

pub table ShapeError | message: Str {
  check_count        | "a scheme has one or two checks"
  uneven_weights     | "the checks have different numbers of weights"
  too_short          | "a code needs at least one character besides its check characters"
  too_long           | "a code has at most {max_length} characters"
}

pub ShapeError is Shown {
  fn text(self) -> Text { @message }
}

pub fn encode(file: SchemeFile) -> Text {
  alphabet = file.scheme.alphabet
  saved = SavedScheme {
    alphabet: alphabet.text(),
    mistakes: file.concerns.names(),
    look_alikes: file.concerns.groups(alphabet),
    checks: file.scheme.checks.map(check => SavedCheck {
      modulus: check.modulus,
      weights: check.weights,
    }),
  }

  json.pretty(json.encode(saved)) + "\n"
}

pub fn decode(bytes: [u8]) -> SchemeFile {
  saved = json.decode_strict<SavedScheme>(bytes)
  alphabet = Alphabet.parse(saved.alphabet)
  checks = saved.checks.map(check => Check { modulus: check.modulus, weights: check.weights })
  if not (1 <= checks.size <= 2) { fail ShapeError.check_count }

  length = checks[0].weights.size
  if checks.any(check => check.weights.size != length) { fail ShapeError.uneven_weights }
  if length <= checks.size { fail ShapeError.too_short }
  if length > max_length { fail ShapeError.too_long }

  concerns = Concerns.parse(alphabet, saved.mistakes, saved.look_alikes)
  SchemeFile { scheme: Scheme { alphabet, length, checks }, concerns }
}

// The commands that load a scheme get the one that was designed and audited.
pub proof fn scheme_reads_back(file: SchemeFile) {
  claim if encode(file) returns text {
    if decode(text) returns loaded { loaded.scheme == file.scheme }
  }
}
