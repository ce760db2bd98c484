// Every word in the text, in order, with repeats.
pub fn all_in(text: Str) -> List<Word> { split(text).filter_map(piece => piece.word) }

test "capitals make no difference" {
  expect all_in("Placebo PLACEBO pLaCeBo") == ["placebo", "placebo", "placebo"]
  expect all_in("ƘWAƘWALWA ỌPỌLỌ") == all_in("ƙwaƙwalwa ọpọlọ")
}

test "a word inside a longer one isn't that word" {
  expect all_in("placebos gene generous APOE4") == ["placebos", "gene", "generous", "apoe4"]
}

test "punctuation, hyphens and emoji separate words" {
  expect all_in("(placebo-controlled),MRI/CT…‘scan’ 'test'_a¹\nb❤️c")
    == ["placebo", "controlled", "mri", "ct", "scan", "test", "a", "b", "c"]
}

test "an apostrophe inside a word belongs to it, and so does a final 's" {
  expect all_in("don't DON’T maʼaikata") == ["don't", "don't", "ma'aikata"]
  expect all_in("Alzheimer’s PLACEBO'S carers' a''b Pick's's")
    == ["alzheimer's", "placebo's", "carers", "a", "b", "pick's"]
}

test "tone marks count, however they were typed" {
  expect keys.of_word_or_phrase("ọkọ̀") != keys.of_word_or_phrase("ọkọ́")
    and keys.of_word_or_phrase("ọkọ̀") != keys.of_word_or_phrase("oko")
  expect all_in("O\u{323}ko\u{300}\u{323}") == [keys.of_word_or_phrase("ọkọ̀")]
}

test "what's pasted from a document can't disguise a word" {
  expect all_in("pla\u{ad}ce\u{200b}bo\u{200d} e\u{fb03}cacy\u{a0}trial")
    == ["placebo", "efficacy", "trial"]
  expect all_in("ma\u{ad}'aikata ma'\u{ad}aikata") == ["ma'aikata", "ma'aikata"]
}

// A word's screen is found by its key, so this word could once be blocked but never explained.
test "a letter that folds to an apostrophe has a key that finds it" {
  expect keys.of_word_or_phrase("aŉa") == "a'na"
    and keys.of_word_or_phrase(keys.of_word_or_phrase("aŉa")) == "a'na"
}

test "a word has at most 100 characters, besides its 's" {
  expect all_in("a".repeat(100) + "'s").size == 1 and all_in("a".repeat(101) + "'s").is_empty()
  expect all_in("ọ".repeat(100)).size == 1 and all_in("a".repeat(101)).is_empty()
  expect all_in(each("", " … ", "\u{301}")).is_empty()
}

test "the pieces have all of the text, and a word's key is its own key" (text: Text) {
  expect split(text).map(piece => piece.text).join("") == text
  for word in all_in(text) {
    expect keys.of_word_or_phrase(word) == word and not word.is_empty()
  }
}

table Spelling | written: Str | word: Str {
  plain        | "placebo"    | "placebo"
  shouted      | "PLACEBO"    | "placebo"
  possessive   | "Placebo’s"  | "placebo's"
  plural       | "placebos"   | "placebos"
  shortened    | "Don't"      | "don't"
  yoruba       | "Ọpọlọ"      | "ọpọlọ"
  numbered     | "B12"        | "b12"
}

table Gap | written: Str {
  space   | " "
  line    | "\r\n"
  hyphen  | "-"
  quotes  | "' '"
  comma   | ","
  dash    | "—"
}

test "a text has just the words that it was built from" (parts: List<(Gap, Spelling)>) {
  text = parts.map(((gap, spelling)) => "{gap.written}{spelling.written}").join("")
  expect all_in(text) == parts.map(((_, spelling)) => Text(spelling.word))
}

const apostrophes = ["'", "’", "‘", "ʼ"]

test "swapping one apostrophe for another changes no word, wherever it is" (parts: List<Text>) {
  expect all_in(parts.join(each(apostrophes))) == all_in(parts.join("'"))
}

const line_breaks = ["\n", "\r", "\r\n", "\u{b}", "\u{c}", "\u{85}", "\u{2028}", "\u{2029}"]

test "a text uses the same words and phrases wherever its lines are broken" (
  parts: List<(Spelling, Gap, Text?)>,
) {
  text =
    parts.map(((spelling, gap, more)) => "{spelling.written}{gap.written}{more else ""}").join("")
  line_break = each(line_breaks)
  for wrapped in [line_break, " {line_break}{line_break} "] {
    expect used_in(text.replace(" ", wrapped)) == used_in(text)
  }
}

// ## A plain reading of NOTES.md
// This shares no code with words.stet, on purpose. The check on a post and the rule that backs it
// both get their words from there, so only this would notice a slip.

pub fn plain_words(text: Str) -> List<Text> {
  words_and_gaps(text).map(it => it.word).filter(is_short_enough)
}

// Each word, followed by the phrases that it begins.
pub fn plain_words_and_phrases(text: Str) -> List<Text> {
  all = words_and_gaps(text)
  var found = List<Text>()
  for first in 0..all.size {
    for last in first..min(first + 4, all.size) {
      row = all[first..last + 1]
      if row.all(it => is_short_enough(it.word))
          and row[1..].all(it => is_plain_join(it.gap_before)) {
        found.push(row.map(it => it.word).join(" "))
      }
    }
  }

  found
}

fn is_short_enough(word: Text) -> Bool { (word.strip_suffix("'s") else word).char_count() <= 100 }

fn is_plain_join(gap: Str) -> Bool {
  ["-", "\u{2010}", "\u{2011}", "\u{2013}"].has(gap) or gap.char_list().all(is_space_or_line_break)
}

fn is_space_or_line_break(char: Char) -> Bool {
  char == '\t' or unicode.category(char).label == "Zs" or line_breaks.has("{char}")
}

data PlainWord { gap_before: Text, word: Text }

// The stretches between spaces and line breaks that are addresses, as they were typed.
pub fn plain_addresses(text: Str) -> List<Text> {
  unicode.split_where(text, is_space_or_line_break).filter(is_plain_address).map(it => Text(it))
}

fn is_plain_address(stretch: Str) -> Bool {
  chars = visible_chars(stretch)
  small = chars.map(char => "{char}").join("").lower_ascii()
  var is_address = small.contains("://") or small.contains("www.")
  for at, char in chars {
    if char == '@'
        and chars[..at].map(kind_of).last_where(kind => kind is not :accent) == :letter_or_digit
        and chars.get(at + 1).map(kind_of) == :letter_or_digit {
      is_address = true
    }
  }

  is_address
}

// Invisible characters don't count.
fn visible_chars(text: Str) -> List<Char> {
  text.char_list().filter(char => not unicode.is_default_ignorable(char))
}

fn words_and_gaps(text: Str) -> List<PlainWord> {
  // An address has no words and ends a phrase, just as a full stop does.
  chars = visible_chars(
    unicode.split_where(text, is_space_or_line_break)
      .map(stretch => if is_plain_address(stretch) { "." } else { Text(stretch) })
      .join(" ")
  )

  // A word is a run of letters and digits, with their accents and any apostrophes inside it.
  var found = List<PlainWord>(), gap = ""
  for at, char in chars {
    follows_word = not found.is_empty() and gap.is_empty()
    is_followed = chars.get(at + 1).map(kind_of) is some(:letter_or_digit | :accent)
    is_in_word = match kind_of(char) {
      :letter_or_digit => true
      :accent => follows_word
      :apostrophe => follows_word and is_followed
      :other => false
    }

    if not is_in_word {
      gap.push_char(char)
    } else if follows_word {
      found[found.size - 1].word.push_char(char)
    } else {
      found.push(PlainWord { gap_before: replace(edit gap, ""), word: "{char}" })
    }
  }

  found.map(it => PlainWord { ..it, word: plain_key(it.word) })
}

type Kind = letter_or_digit | accent | apostrophe | other

fn kind_of(char: Char) -> Kind {
  if apostrophes.has("{char}") { return :apostrophe }
  match unicode.category(char).label {
    "Lu" | "Ll" | "Lt" | "Lm" | "Lo" | "Nd" | "Nl" => :letter_or_digit
    "Mn" | "Mc" | "Me" => :accent
    else => :other
  }
}

// Capitals don't count, nor how an accent or an apostrophe was typed, nor a repeat of a final 's.
fn plain_key(written: Str) -> Text {
  var folded = unicode.nfc(unicode.fold_full(unicode.nfd(written)))
  for apostrophe in apostrophes { folded = folded.replace(apostrophe, "'") }
  var parts = folded.split('\'').list()
  while parts.size > 2 and parts.last() == "s" and parts[parts.size - 2] == "s" { _ = parts.pop() }
  parts.join("'")
}

fn expect_plain_reading(text: Str) {
  expect (text, all_in(text)) == (text, plain_words(text))
  pieces = split(text)
  spans = spans_in(pieces)
  expect pieces.map(piece => piece.text).join("") == text
  expect (text, spans.map(span => span.word)) == (text, plain_words_and_phrases(text))

  // The page sends back a word or a phrase as it was written, or as its key, and both have to find
  // it.
  for span in spans {
    expect (keys.of_word_or_phrase(span.written(pieces)), keys.of_word_or_phrase(span.word))
      == (span.word, span.word)
  }
}

test "any text has the words that a plain reading finds" (text: Text) { expect_plain_reading(text) }

// One of each kind of character that the splitting tells apart.
const tricky = ["a", "S", "1", "'", "’", "‘", "\u{301}", "\u{ad}", " ", "-"]

fn expect_plain_reading_of_every_five(parts: [Str]) {
  var texts: List<Text> = [""]
  for _ in 0..5 {
    texts = texts.flat_map(start => parts.map(last => "{start}{last}"))
    for text in texts { expect_plain_reading(text) }
  }
}

test "so does every text of up to five tricky characters" {
  set_time_limit(2m)
  expect_plain_reading_of_every_five(tricky)
}

test "so does every text of up to five parts of an address" {
  set_time_limit(2m)
  expect_plain_reading_of_every_five(["w", "Ww", ".", ":/", "/", "@", "\u{301}", "\u{ad}", "\n"])
}

fn every_character() -> List<Char> {
  var found = List<Char>()
  for code in 0..=0x10_ffff {
    if Char.of(code) is some(char) and unicode.category(char).label is not ("Cn" | "Co") {
      found.push(char)
    }
  }

  found
}

test "so does every character, by itself and inside a word" {
  set_time_limit(2m)
  for char in every_character() { expect_plain_reading("{char} a{char}b") }
}

test "so does every character, on each side of an @ and before an address" {
  set_time_limit(2m)
  for char in every_character() { expect_plain_reading("{char}@a b@{char} c{char}www.") }
}

// Only Turkish pairs a dotless ı with I.
test "no letter but a dotless ı makes another word when its capitals are changed" {
  set_time_limit(2m)
  escapes = every_character().filter(char => {
    word = "a{char}b"
    all_in(unicode.upper(word)) != all_in(word) or all_in(unicode.lower(word)) != all_in(word)
  })

  expect escapes == ['ı']
}

// ## 's forms

test "a text uses each of its words, and the plain word of each 's form" {
  expect used_in("Pick's, pick, PICK’S'S, picks, it's")
    == ["pick's", "pick", "pick", "pick's", "pick", "picks", "it's", "it"]
}

test "a spelling without its 's is a spelling of the plain word" (spelling: Spelling) {
  ending = each("", "'s", "’S", "‘s's", "\u{ad}ʼ\u{ad}s")
  written = "{spelling.written}{ending}"
  expect keys.of_word_or_phrase(plain_spelling(written)) == plain(keys.of_word_or_phrase(written))
    and written.starts_with(plain_spelling(written))
}

expect ["s", "S's", "ma'aikata's", "aŉa's"].map(plain_spelling) == ["s", "S", "ma'aikata", "aŉa"]

// ## Phrases

fn phrases_in(text: Str) -> List<Word> {
  spans_in(split(text)).map(span => span.word).filter(word => word.has(' '))
}

test "a phrase is two to four words in a row" {
  expect phrases_in("A b-C d e")
    == ["a b", "a b c", "a b c d", "b c", "b c d", "b c d e", "c d", "c d e", "d e"]
  expect phrases_in("a {"x".repeat(101)} b").is_empty()
}

test "only spaces and line breaks, or one hyphen or en dash alone, join a phrase's words" {
  for gap in [
    " ", "   ", "\u{a0}", "\t", "-", "\u{2011}", "–", " \u{200b} ", "\u{ad}-\u{ad}", "\n", " \n ",
    "\r", "\u{2028}",
  ] {
    expect phrases_in("Side{gap}EFFECT") == ["side effect"]
      and keys.of_word_or_phrase("Side{gap}EFFECT") == "side effect"
  }

  for gap in ["-\n", "\n-", ".\n", " - ", "- ", "--", "—", ", ", "' ", "/", "_", "\u{ad}"] {
    expect phrases_in("side{gap}effect").is_empty()
      and keys.of_word_or_phrase("side{gap}effect") != "side effect"
  }
}

test "a post's words and phrases are just its title's and its message's" (title: Text, body: Text) {
  (last, first) = (each("", " side"), each("", "effect "))
  expect used_in(with_title(title + last, first + body))
    == used_in(title + last) + used_in(first + body)
}

const tricky_words = ["a", "Pick’s", "pick's's", "s", "ŉa", "O\u{323}", "b\u{ad}2"]
const tricky_gaps = [" ", " ", "-", "–", "\u{a0} ", "\u{ad} ", " -", "\n", ".", " '", " \u{301}"]

test "a row of tricky words has the phrases that a plain reading finds" (parts: List<(u8, u8)>) {
  expect_plain_reading(
    parts
      .map(((word, gap)) => {
        "{tricky_words[Int(word) % tricky_words.size]}{tricky_gaps[Int(gap) % tricky_gaps.size]}"
      })
      .join("")
  )
}
