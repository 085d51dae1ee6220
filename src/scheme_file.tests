import ./mistakes { Kind }
import ./samples { Sample }

test "a scheme reads back as it was saved" (sample: Sample, kinds: List<Kind>) {
  scheme = sample.scheme()
  names = kinds.map(kind => "{kind.label}")
  concerns = Concerns.parse(scheme.alphabet, names, [sample.spell([1, 0])])
  file = SchemeFile { scheme, concerns }
  expect decode(encode(file)) == file
}

test "a misspelled field is refused, so that a concern isn't dropped" {
  expect decode(
    `{"alphabet": "01", "mistake": ["twin"], "checks": [{"modulus": 2, "weights": [1,1]}]}`
  ) fails json.Error { .. }
}
