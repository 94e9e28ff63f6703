// The names that people type: references, places, cargo and charges.
import unicode

// Two names are the same if their keys are. A key ignores case and extra spaces.
pub type Name { pub readonly text: Text, pub readonly key: Text }

pub fn Name.of(typed: Str) -> Name {
  text = unicode.words(typed).join(" ")
  Name { key: unicode.name_key(text), text }
}

// What's left of a name's key without its spaces and punctuation.
pub fn letters_and_digits(key: Str) -> Text {
  // The claims about references call this, so they'd otherwise have to assume that it returns.
  claim never panics
  claim terminates

  var kept = ""
  for each in key.chars {
    // The text never outgrows the key, so adding to it can't panic.
    invariant kept.size + _rest.size <= key.size

    if unicode.is_letter(each) or unicode.is_digit(each) { kept.push_char(each) }
  }

  kept
}

test letters_and_digits {
  "q-1"        => "q1"
  "#q_1 / 2."  => "q12"
  "q\u{2013}1" => "q1"
  "ö-٣"        => "ö٣"
}

test "case and spacing don't tell names apart" {
  expect Name.of(" Ocean \t Freight ").text == "Ocean Freight"
  expect Name.of(" Ocean \t Freight ").key == Name.of("ocean freight").key
  expect Name.of("GÖTEBORG").key == Name.of("Göteborg").key
  expect Name.of("Q-1").key != Name.of("Q-10").key
}
