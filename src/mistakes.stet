// The kinds of typing mistake, and what each one does to a code.

// - `gap` is how far apart the two changed characters are. It's 0 if only one changes, and none if
//   they may be any distance apart.
// - `echo` is how far the second character's value moves when the first one's moves by 1. It's none
//   if the two are unrelated.
pub table Kind | label: Str   | meaning: Str                           | gap: Int? | echo: Int? {
  single       | "single"     | "one wrong character"                  | 0         | 0
  look_alike   | "look-alike" | "one character read as its look-alike" | 0         | 0
  swap         | "swap"       | "ab typed as ba"                       | 1         | -1
  jump_swap    | "jump-swap"  | "abc typed as cba"                     | 2         | -1
  any_swap     | "any-swap"   | "any two characters exchanged"         | none      | -1
  twin         | "twin"       | "aa typed as bb"                       | 1         | 1
  jump_twin    | "jump-twin"  | "aca typed as bcb"                     | 2         | 1
  double       | "double"     | "any two wrong characters"             | none      | none
}

// The positions that a mistake changes. They're the same if it changes only one.
pub data Place { first: Size, second: Size } where first <= second

// How far a mistake moves the values at its place.
pub data Shift { first: Int, second: Int }

// Groups of values whose characters are mistaken for each other.
pub data LookAlikes { groups: List<List<Int>> }

pub fn LookAlikes.confuses(self, a: Int, b: Int) -> Bool {
  @groups.any(group => group.has(a) and group.has(b))
}

// Returns the other values that share a group with this one. One that shares several is repeated.
pub fn LookAlikes.mistaken_for(self, value: Int) -> List<Int> {
  claim every other: Int {
    result.has(other) == (other != value and @confuses(value, other))
  }

  @groups.filter(group => group.has(value)).flat_map(group => group.filter(other => other != value))
}

pub fn Kind.can_happen_at(self, place: Place) -> Bool {
  if @gap is some(gap) { place.second - place.first == gap } else { place.first < place.second }
}

// What it means to type `typed` for `meant` by one mistake of this kind. The audit is proved
// against this, so it uses none of the columns or functions above.
pub spec fn is_mistake(
  kind: Kind,
  look_alikes: LookAlikes,
  place: Place,
  meant: [Int],
  typed: [Int],
) -> Bool {
  if not differ_only_at(place, meant, typed) { return false }

  (i, j) = (place.first, place.second)
  is_exchange = typed[i] == meant[j] and typed[j] == meant[i]
  is_twin = meant[i] == meant[j] and typed[i] == typed[j]
  is_look_alike = any group in look_alikes.groups { group.has(meant[i]) and group.has(typed[i]) }
  typed[i] != meant[i] and match kind {
    :single => j == i
    :look_alike => j == i and is_look_alike
    :swap => j == i + 1 and is_exchange
    :jump_swap => j == i + 2 and is_exchange
    :any_swap => j > i and is_exchange
    :twin => j == i + 1 and is_twin
    :jump_twin => j == i + 2 and is_twin
    :double => j > i and typed[j] != meant[j]
  }
}

pub spec fn differ_only_at(place: Place, meant: [Int], typed: [Int]) -> Bool {
  place.second < meant.size == typed.size and every at in 0..meant.size {
    at == place.first or at == place.second or typed[at] == meant[at]
  }
}

// `typed` is `meant` with this shift at this place.
pub spec fn is_shifted(place: Place, shift: Shift, meant: [Int], typed: [Int]) -> Bool {
  differ_only_at(place, meant, typed)
    and shift.first == typed[place.first] - meant[place.first]
    and shift.second
      == if place.first == place.second { 0 } else { typed[place.second] - meant[place.second] }
}
