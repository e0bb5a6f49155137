test "case, punctuation and leading zeros don't matter" {
  expect key(each("INV-0042", "inv42", " Inv. #42 ", "INV/042;")) == "inv-42"
  expect key("RÉF 000") == "réf-0" and key("請求 7") == "請求-7"
}

test "nor does a digit's script, or how an accent was typed" {
  expect key(each("INV-００４２", "INV ٤٢", "inv४2")) == "inv-42"
  expect key("Re\u{301}f 1") == key("Réf 1") and Reference.of("１２３") is not none
}

test "different numbers stay different" {
  expect key("1-23") != key("12-3") and key("100") != key("1") and key("A1") != key("B1")
}

fn all_characters() -> List<Char> {
  List.filled_by(0x110000, code => u32(code)).filter_map(Char.of)
}

// Every visible character that Unicode counts as a letter, a mark on one, or a number.
fn written_characters() -> List<Char> {
  all_characters().filter(c => {
    unicode.category(c).label[0] is 'L' | 'M' | 'N' and not unicode.is_default_ignorable(c)
  })
}

test "in any script, references are only the same if a person would read them the same" {
  var readings = Map.of_pairs([(key("請"), Text(""))])
  for c in written_characters() {
    reading = unicode.digit_value(c).map(value => "{value}") else unicode.name_key("{c}")
    expect readings.get_or_insert(key("請{c}"), copy reading) == reading
  }
}

test "a space, a punctuation mark or a symbol only counts between digits, or in a list" {
  for c in all_characters().filter(c => unicode.category(c).label[0] is 'Z' | 'P' | 'S') {
    if c is ',' | ';' | '+' {
      expect names_in(key("A{c}B")) == ["a", "b"]
    } else {
      expect key("{c}A{c}é{c}{c}請{c}12{c}B{c}") == key("Aé請12B")
      expect key("1{c}23") == key("1 23") and key("1{c}23") != key("123")
    }
  }
}

test "a list may be in any order" { expect key("B2 + a1, A01") == "a-1,b-2" }

test "a reference names something" (reference: Reference) { expect not key(reference).is_empty() }

expect Reference.of(" - ") is none
