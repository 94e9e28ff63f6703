// Which names of charges are so alike that one may be a misspelling of the other.

// These are the keys of two names. Short ones and numbered ones are often alike on purpose.
pub spec fn may_misspell(one: Text, other: Text) -> Bool {
  is_long_and_unnumbered(one.chars.remaining())
    and is_long_and_unnumbered(other.chars.remaining())
    and is_one_slip(one.chars.remaining(), other.chars.remaining())
}

spec fn is_long_and_unnumbered(name: [Char]) -> Bool {
  name.size >= 5 and every each in name { each is not '0'..='9' }
}

// They're the same up to some place. There a character is dropped, added or changed, or swapped
// with the next, and the rest is the same again.
spec fn is_one_slip(one: [Char], other: [Char]) -> Bool {
  one != other and any at in 0..=min(one.size, other.size) {
    one[..at] == other[..at]
      and (have_same_rest(one, at + 1, other, at)
        or have_same_rest(one, at, other, at + 1)
        or have_same_rest(one, at + 1, other, at + 1)
        or (have_same_rest(one, at + 2, other, at + 2)
          and one[at] == other[at + 1]
          and one[at + 1] == other[at]))
  }
}

spec fn have_same_rest(one: [Char], from: Int, other: [Char], other_from: Int) -> Bool {
  0 <= from <= one.size and 0 <= other_from <= other.size and one[from..] == other[other_from..]
}
