test "capitals make no difference" {
  expect all_in("Placebo PLACEBO pLaCeBo") == ["placebo", "placebo", "placebo"]
  expect all_in("ƘWAƘWALWA ỌPỌLỌ") == all_in("ƙwaƙwalwa ọpọlọ")
}

test "a word inside a longer one isn't that word" {
  expect all_in("placebos gene generous APOE4") == ["placebos", "gene", "generous", "apoe4"]
}

test "punctuation, hyphens and emoji separate words" {
  expect all_in("(placebo-controlled),MRI/CT…‘scan’ 'test'_a¹\nb❤️c")
    == ["placebo", "controlled", "mri", "ct", "scan", "test", "a", "b", "c"]
}

test "an apostrophe inside a word belongs to it, and a final 's is dropped" {
  expect all_in("don't DON’T maʼaikata") == ["don't", "don't", "ma'aikata"]
  expect all_in("Alzheimer’s PLACEBO'S carers' a''b")
    == ["alzheimer", "placebo", "carers", "a", "b"]
}

test "tone marks count, however they were typed" {
  expect key("ọkọ̀") != key("ọkọ́") and key("ọkọ̀") != key("oko")
  expect all_in("O\u{323}ko\u{300}\u{323}") == [key("ọkọ̀")]
}

test "what's pasted from a document can't disguise a word" {
  expect all_in("pla\u{ad}ce\u{200b}bo\u{200d} e\u{fb03}cacy\u{a0}trial")
    == ["placebo", "efficacy", "trial"]
}

test "a word has at most 100 characters" {
  expect all_in("ọ".repeat(100)).size == 1 and all_in("a".repeat(101)).is_empty()
  expect all_in(each("", " … ", "\u{301}")).is_empty()
}

test "the pieces have all of the text, and a word's key is its own key" (text: Text) {
  expect split(text).map(piece => piece.text).join("") == text
  for word in all_in(text) { expect key(word) == word and not word.is_empty() }
}

table Spelling | written: Str | word: Str {
  plain        | "placebo"    | "placebo"
  shouted      | "PLACEBO"    | "placebo"
  possessive   | "Placebo’s"  | "placebo"
  plural       | "placebos"   | "placebos"
  shortened    | "Don't"      | "don't"
  yoruba       | "Ọpọlọ"      | "ọpọlọ"
  numbered     | "B12"        | "b12"
}

table Gap | written: Str {
  space   | " "
  line    | "\r\n"
  hyphen  | "-"
  quotes  | "' '"
  comma   | ","
  dash    | "—"
}

test "a text has just the words that it was built from" (parts: List<(Gap, Spelling)>) {
  text = parts.map(((gap, spelling)) => "{gap.written}{spelling.written}").join("")
  expect all_in(text) == parts.map(((_, spelling)) => Text(spelling.word))
}
