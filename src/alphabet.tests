test "a character stands for its position, and ranges are expanded" {
  alphabet = Alphabet.parse("0-9XA-C")
  expect alphabet.size() == 14
  expect alphabet.read("09XAC") == [0, 9, 10, 11, 13]
  expect alphabet.spell([0, 9, 10, 11, 13]) == "09XAC"
}

test "a long range has all of its members, in order" {
  alphabet = Alphabet.parse("0-9\u{4e00}-\u{9fff}")
  expect alphabet.size() == 10 + 0x5200
  expect alphabet.read("9\u{4e00}\u{6f22}\u{9fff}") == [9, 10, 10 + 0x2122, 10 + 0x51ff]
}

test "an alphabet that could be misread is refused" {
  expect Alphabet.parse(each("", "A", "A-A")) fails :too_few
  expect Alphabet.parse("0-95") fails :repeated('5')
  expect Alphabet.parse("9-0") fails :bad_range("9-0")
  expect Alphabet.parse(
    each("AB?", "AB-", "A B", "AB[", "AB]", "A,B", "AB\u{301}", "AB\t")
  ) fails :unusable(_)
}

test "spaces and hyphens in a code are ignored" {
  expect Alphabet.parse("0-9").read(" 12-3 4\t") == [1, 2, 3, 4]
}

test "case is ignored unless the alphabet has both" {
  expect Alphabet.parse("A-Z").read("aZ") == [0, 25]
  expect Alphabet.parse("а-я").read("Бв") == [1, 2]
  expect Alphabet.parse("ABa").read("aA") == [2, 0]
  expect Alphabet.parse("ABa").read("b") fails Foreign { symbol: 'b' }
}

test "a foreign character is named, by its number if it's invisible" {
  expect "{Foreign { symbol: 'O' }}" == "'O' isn't in the alphabet"
  expect "{Foreign { symbol: '\u{200b}' }}" == "U+200B isn't in the alphabet"
}

test "what's spelled reads back" (bytes: List<u8>) {
  alphabet = Alphabet.parse("0-9A-Za-zÄÖ")
  values = bytes.map(byte => Int(byte) % alphabet.size())
  expect alphabet.read(alphabet.spell(values)) == values
}

test "what's spelled in any alphabet reads back, however it's grouped" (
  drawn: List<Char>,
  picks: List<(u16, Bool)>,
) {
  usable = drawn.filter(symbol => is_visible(symbol) and not is_reserved(symbol))
  symbols = Set.of(usable + ['ß', '漢']).keys()
  alphabet = Alphabet.parse(symbols.map(symbol => "{symbol}").join(""))
  expect alphabet.symbols == symbols
  expect Alphabet.parse(alphabet.text()) == alphabet

  values = picks.map(((pick, _)) => Int(pick) % symbols.size)
  expect alphabet.read(alphabet.spell(values)) == values

  var grouped = ""
  for at, (_, ends_group) in picks {
    grouped.add("{symbols[values[at]]}{if ends_group { "-\u{a0}" } else { "" }}")
  }

  expect alphabet.read(grouped) == values
}

test "a letter whose other case belongs to two characters isn't guessed" {
  greek = Alphabet.parse("α-ω")  // This has both ς and σ.
  expect greek.read("ΑςσΩ") == [0, 17, 18, 24]
  expect greek.read("Σ") fails Foreign { symbol: 'Σ' }
  expect Alphabet.parse("α-ρσ-ω").read("Σ") == [17]
  expect Alphabet.parse("a-zı").read("I") fails Foreign { symbol: 'I' }
  expect Alphabet.parse("A-Zİ").read("i") fails Foreign { symbol: 'i' }
  expect Alphabet.parse("A-Z").read("ı") fails Foreign { symbol: 'ı' }
}

test "no letter in Unicode is taken for another when it's typed in the other case" {
  is_small = each(true, false)
  other_case = List.filled_by(0x20000, point => point).filter_map(point => {
    symbol = try Char.of(u32(point))
    other = if is_small { unicode.upper_char(symbol) } else { unicode.lower_char(symbol) }
    has_case = if is_small { unicode.is_lower(symbol) } else { unicode.is_upper(symbol) }
    if has_case and other != symbol and is_visible(symbol) { (symbol, other) } else { none }
  })

  alphabet = Alphabet.parse(other_case.map(((symbol, _)) => "{symbol}").join(""))
  var read_count = 0
  for value, (_, typed) in other_case {
    found = alphabet.value_of(typed) catch _ { continue }
    expect found == value
    read_count += 1
  }

  expect read_count > 1300
}
