// Which names of charges are so alike that one may be a misspelling of the other.

// Short names and numbered ones are often alike on purpose, as OTHC and DTHC are.
const min_characters = 5

// The characters of a name's key, if it's one in which a slip counts.
pub fn of(key: Str) -> List<Char>? {
  claim (result is not none) == is_long_and_unnumbered(key.chars.remaining())
  claim if result is some(characters) { characters == key.chars.remaining() }

  characters = key.char_list()
  if characters.size < min_characters or characters.any(each => each.is_digit()) { return none }
  characters
}

// Whether one character is added, dropped or changed, or two neighbors are swapped.
pub fn differ_by_a_slip(one: [Char], other: [Char]) -> Bool {
  claim result == is_one_slip(one, other)

  var at = 0
  while at < one.size and at < other.size and one[at] == other[at] {
    invariant one[..at] == other[..at]

    at += 1
  }

  if at == one.size or at == other.size { return (one.size - other.size).abs() == 1 }
  match one.size - other.size {
    1 => one[at + 1..] == other[at..]
    -1 => one[at..] == other[at + 1..]
    0 => one[at + 1..] == other[at + 1..]
      or (one[at] == other[at + 1]
        and one[at + 1] == other[at]
        and one[at + 2..] == other[at + 2..])
    else => false
  }
}

// These are the keys of two names.
pub spec fn may_misspell(one: Text, other: Text) -> Bool {
  is_long_and_unnumbered(one.chars.remaining())
    and is_long_and_unnumbered(other.chars.remaining())
    and is_one_slip(one.chars.remaining(), other.chars.remaining())
}

spec fn is_long_and_unnumbered(name: [Char]) -> Bool {
  name.size >= 5 and every each in name { each is not '0'..='9' }
}

// They're the same up to some place. There a character is dropped, added or changed, or swapped
// with the next, and the rest is the same again.
spec fn is_one_slip(one: [Char], other: [Char]) -> Bool {
  one != other and any at in 0..=min(one.size, other.size) {
    one[..at] == other[..at]
      and (have_same_rest(one, at + 1, other, at)
        or have_same_rest(one, at, other, at + 1)
        or have_same_rest(one, at + 1, other, at + 1)
        or (have_same_rest(one, at + 2, other, at + 2)
          and one[at] == other[at + 1]
          and one[at + 1] == other[at]))
  }
}

spec fn have_same_rest(one: [Char], from: Int, other: [Char], other_from: Int) -> Bool {
  0 <= from <= one.size and 0 <= other_from <= other.size and one[from..] == other[other_from..]
}
