test "case, punctuation and leading zeros don't matter" {
  expect key(each("INV-0042", "inv42", " Inv. #42 ", "INV/042;")) == "inv-42"
  expect key("RÉF 000") == "réf-0" and key("請求 7") == "請求-7"
}

test "different numbers stay different" {
  expect key("1-23") != key("12-3") and key("100") != key("1") and key("A1") != key("B1")
}

test "a list may be in any order" { expect key("B2 + a1, A01") == "a-1,b-2" }

test "a reference names something" (reference: Reference) { expect not key(reference).is_empty() }

expect Reference.of(" - ") is none
