// Reads references as people do, so that two companies needn't spell one the same way.
import unicode

// What a line is known by, such as a bill's number, or a list of them.
pub type Reference = Text
  where it.size <= 500 and it.char_list().any(c => unicode.is_letter(c) or unicode.is_digit(c)),
    "must have a letter or a digit, and at most 500 bytes"

// The documents that a reference names, in a standard spelling and order, between commas.
pub type Key = Text

pub fn names_in(found: Key) -> List<Str> { found.split(',').list() }

const separators = ascii_set(",;+")

// "INV-0042; inv 7" names inv-42 and inv-7.
pub fn key(reference: Str) -> Key {
  var names = List<Text>()
  for listed in reference.split_in(separators) {
    name = standard_spelling(listed)
    if not name.is_empty() { names.push(name) }
  }

  names.sort()
  names.dedup()
  names.join(",")
}

type Kind = letter | digit | symbol | other

// Anything that can tell two references apart counts as a letter, such as a vowel mark or Ⅳ. But a
// mark on a symbol is part of that symbol, as the stroke in ⫝̸ is.
fn kind_of(c: Char, previous: Kind) -> Kind {
  match unicode.category(c) {
    :decimal_number => :digit
    :uppercase_letter | :lowercase_letter | :titlecase_letter | :modifier_letter | :other_letter
      | :letter_number | :other_number => :letter
    :nonspacing_mark | :spacing_mark | :enclosing_mark if previous == :symbol => :symbol
    :nonspacing_mark | :spacing_mark | :enclosing_mark if not unicode.is_default_ignorable(c) =>
      :letter
    :math_symbol | :currency_symbol | :modifier_symbol | :other_symbol => :symbol
    else => :other
  }
}

// Letters run together, whatever is between them. Numbers are kept apart, so that 1-23 isn't taken
// for 12-3.
fn standard_spelling(name: Str) -> Text {
  var words = List<Text>(), previous = Kind.other, is_in_letters = false
  for c in unicode.name_key(name).chars {
    kind = kind_of(c, previous)
    if kind is :letter | :digit {
      is_same_word = if kind == :letter { is_in_letters } else { previous == :digit }
      if not is_same_word { words.push("") }
      edit word = words[words.size - 1]
      if word == "0" { word.clear() }
      if unicode.digit_value(c) is some(value) { word.add_int(value) } else { word.push_char(c) }
      is_in_letters = kind == :letter
    }

    previous = kind
  }

  words.join("-")
}
