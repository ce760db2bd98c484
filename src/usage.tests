import ../share/words { plain_addresses }

table Part | typed: Str {
  word     | "dose"
  quoted   | "(scan),"
  dash     | "—"
  link     | "https://example.org/dose?scan=1"
  short    | "(WWW.example.org)."
  email    | "dose@example.org"
}

test "a preview or an excerpt has only whole addresses, just as they were typed" (
  parts: List<Part>,
  shift: u8,
) {
  row = (parts + [Part.link]).map(part => part.typed).join(each(" ", "\n")) + " "
  text = "{"ab ".repeat(Int(shift) % 24)}{row.repeat(9)}MRI {row.repeat(9)}"
  for cut in [first_words(store.Table(), text), around(store.Table(), "mri", text) else never] {
    expect plain_addresses(cut).all(address => plain_addresses(text).has(address))

    // The rest of one that's been cut in two would be taken for words.
    expect words.used_in(cut).all(word => words.used_in(text).has(word))
  }
}
