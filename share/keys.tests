// words.tests has the tests of words' and phrases' keys, which have to agree with the splitting.

table Spacing | typed: Str {
  one_space   | " "
  two_spaces  | "  "
  new_line    | "\r\n"
  tab         | "\t"
  no_break    | "\u{a0}"
  pasted      | "\u{200e} \u{ad}"
}

table Part   | typed: Str    | shown: Str {
  plain      | "pill"        | "pill"
  capital    | "Pill"        | "Pill"
  with_stop  | "pill."       | "pill."
  hyphenated | "dum\u{ad}my" | "dummy"
  dotted     | "o\u{323}"    | "\u{1ecd}"
  symbol     | "<5"          | "<5"
}

test "a wording is read with all that shows in it, and nothing that doesn't" (
  parts: List<(Spacing, Part)>,
  last: Spacing?,
) {
  typed = parts.map(((spacing, part)) => "{spacing.typed}{part.typed}").join("")
  expect of_wording("{typed}{last?.typed else ""}")
    == parts.map(((_, part)) => part.shown).join(" ")
}

table Letter     | typed: Str       | plain: Str {
  small          | "o"              | "o"
  capital        | "O"              | "o"
  dotted         | "\u{1ecd}"       | "ọ"
  capital_dotted | "O\u{323}"       | "ọ"
  parted         | "o\u{ad}\u{323}" | "ọ"
  hooked         | "Ɗ"              | "ɗ"
  stop           | "."              | "."
  straight       | "'"              | "'"
  closing        | "’"              | "'"
  opening        | "‘"              | "'"
  modifier       | "ʼ"              | "'"
}

test "a name's key has its letters and accents, whatever their capitals, spacing or typing" (
  parts: List<(Spacing?, Letter)>,
) {
  typed = parts.map(((spacing, letter)) => "{spacing?.typed else ""}{letter.typed}").join("")
  expect of_name(typed) == parts.map(((_, letter)) => letter.plain).join("")
}
