import ./words

test "just Unicode's direction characters are removed" {
  ranges = (unicode.property_ranges("Bidi_Control") else never).chunks(2)
  for code in 0..=0x10_ffff {
    char = Char.of(code) else continue
    expect sets_direction(char) == ranges.any(range => range[0] <= code <= range[1])
  }
}

// The server blocks by what was typed, and the page draws what's shown.
test "a text shows the words and phrases that it was typed with" (parts: List<Text>) {
  typed = parts.join(each("\u{202e}", " \u{61c}", "\u{1c}", "\u{85}", "a\u{200f}@\u{2066}"))
  for shown in [showable(typed), for_inserting(typed)] {
    expect words.used_in(Str(shown)) == words.used_in(typed)
  }
}
