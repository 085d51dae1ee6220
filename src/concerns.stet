// The mistakes that matter to the designer.
import ./alphabet { Alphabet }
import ./mistakes { Kind, LookAlikes }

// The most important kind comes first.
pub data Concerns { kinds: List<Kind>, look_alikes: LookAlikes }

pub type ConcernsError = unknown_kind(Text) | lone_look_alike(Text) | no_look_alikes

pub ConcernsError is Shown {
  fn text(self) -> Text {
    match self {
      :unknown_kind(name) => {
        names = Kind.all.map(kind => kind.label).join(", ")
        "'{name}' isn't a kind of mistake. Choose from {names} and all"
      }
      :lone_look_alike(group) => "the look-alikes '{group}' need two different characters"
      :no_look_alikes => "say which characters look alike, as in --look-alikes 0O,8B"
    }
  }
}

spec fn is_asked_for(kind: Kind, names: [Text], groups: [Text]) -> Bool {
  if kind == :look_alike { return not groups.is_empty() }
  if names.is_empty() { return kind is :single | :swap }
  any name in names { is_named(kind, name) }
}

spec fn is_named(kind: Kind, name: Str) -> Bool {
  name == kind.label or (name == "all" and kind != :look_alike)
}

spec fn is_group(alphabet: Alphabet, group: Str, values: [Int]) -> Bool {
  symbols = group.chars.remaining()
  symbols.size == values.size
    and every at, value in values { alphabet.stands_for(symbols[at], value) }
}

// Reads the names of kinds, and groups of look-alikes such as "0OQ".
pub fn Concerns.parse(alphabet: Alphabet, names: [Text], groups: [Text]) -> Concerns {
  // Nothing that's asked for is dropped, and there's always something to examine.
  claim if succeeds {
    not result.kinds.is_empty() and every kind: Kind {
      if is_asked_for(kind, names, groups) { result.kinds.has(kind) }
    }
  }

  claim if succeeds { result.kinds.has(:look_alike) == not groups.is_empty() }
  claim if succeeds {
    result.look_alikes.groups.size == groups.size
      and every at, group in groups { is_group(alphabet, group, result.look_alikes.groups[at]) }
  }

  look_alikes = LookAlikes { groups: groups.map(group => parse_group(alphabet, group)) }
  var kinds = parse_names(names, not groups.is_empty())

  // With no groups, look-alikes would be called caught without anything having been examined.
  if groups.is_empty() and kinds.has(:look_alike) { fail ConcernsError.no_look_alikes }
  if not groups.is_empty() { kinds.push_unique(:look_alike) }

  Concerns { kinds, look_alikes }
}

fn parse_names(names: [Text], has_look_alikes: Bool) -> List<Kind> {
  claim if succeeds { not result.is_empty() }
  claim if succeeds and names.is_empty() { result == [:single, :swap] }
  claim if succeeds {
    every name in names {
      every kind: Kind {
        if is_named(kind, name) { result.has(kind) }
      }
    }
  }

  if names.is_empty() { return [:single, :swap] }

  var kinds = Set<Kind>()
  for at, name in names {
    invariant at == 0 or not kinds.is_empty()
    invariant every done in names[..at] {
      every kind: Kind {
        if is_named(kind, done) { kinds.has(kind) }
      }
    }

    kinds.extend(parse_name(name, has_look_alikes))
  }

  kinds.keys()
}

fn parse_name(name: Str, has_look_alikes: Bool) -> List<Kind> {
  claim if succeeds {
    not result.is_empty() and every kind: Kind {
      if is_named(kind, name) { result.has(kind) }
    }
  }

  if name == "all" {
    return Kind.all.filter(kind => kind != :look_alike or has_look_alikes)
  }

  [Kind.all.first_where(kind => kind.label == name) else fail ConcernsError.unknown_kind(name)]
}

fn parse_group(alphabet: Alphabet, group: Str) -> List<Int> {
  claim if succeeds { is_group(alphabet, group, result) }

  // A hyphen is refused and not skipped, since it may have been meant as a range.
  values = group.char_list().map(symbol => alphabet.value_of(symbol))
  if Set.of(values).size < 2 { fail ConcernsError.lone_look_alike(group) }

  values
}

pub fn Concerns.names(self) -> List<Text> { @kinds.map(kind => "{kind.label}") }

pub fn Concerns.groups(self, alphabet: Alphabet) -> List<Text> {
  @look_alikes.groups.map(group => alphabet.spell(group))
}
