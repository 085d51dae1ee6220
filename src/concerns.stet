// The mistakes that matter to the designer.
import ./alphabet { Alphabet }
import ./mistakes { Kind, LookAlikes }

// The most important kind comes first.
pub data Concerns { kinds: List<Kind>, look_alikes: LookAlikes }

pub type ConcernsError = unknown_kind(Text) | lone_look_alike(Text) | no_look_alikes

pub ConcernsError is Shown {
  fn text(self) -> Text {
    match self {
      :unknown_kind(name) => {
        names = Kind.all.map(kind => kind.label).join(", ")
        "'{name}' isn't a kind of mistake. Choose from {names} and all"
      }
      :lone_look_alike(group) => "the look-alikes '{group}' need two different characters"
      :no_look_alikes => "say which characters look alike, as in --look-alikes 0O,8B"
    }
  }
}

// Reads the names of kinds, and groups of look-alikes such as "0OQ".
pub fn Concerns.parse(alphabet: Alphabet, names: [Text], groups: [Text]) -> Concerns {
  look_alikes = LookAlikes { groups: groups.map(group => parse_group(alphabet, group)) }
  var kinds: List<Kind> = if names.is_empty() { [:single, :swap] } else { [] }
  for name in names {
    if name == "all" {
      for kind in Kind.all {
        if kind != :look_alike or not groups.is_empty() { kinds.push_unique(kind) }
      }
    } else {
      kinds.push_unique(parse_kind(name))
    }
  }

  // With no groups, look-alikes would be called caught without anything having been examined.
  if groups.is_empty() and kinds.has(:look_alike) { fail ConcernsError.no_look_alikes }
  if not groups.is_empty() { kinds.push_unique(:look_alike) }

  Concerns { kinds, look_alikes }
}

fn parse_kind(name: Str) -> Kind {
  Kind.all.first_where(kind => kind.label == name) else fail ConcernsError.unknown_kind(name)
}

fn parse_group(alphabet: Alphabet, group: Str) -> List<Int> {
  // A hyphen is refused and not skipped, since it may have been meant as a range.
  values = group.char_list().map(symbol => alphabet.value_of(symbol))
  if Set.of(values).size < 2 { fail ConcernsError.lone_look_alike(group) }

  values
}

pub fn Concerns.names(self) -> List<Text> { @kinds.map(kind => "{kind.label}") }

pub fn Concerns.groups(self, alphabet: Alphabet) -> List<Text> {
  @look_alikes.groups.map(group => alphabet.spell(group))
}
