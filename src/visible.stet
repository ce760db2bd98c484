// Writing that shows as nothing. The saved types can't rule it out, since old rows may have it.
import calls
import ../share/characters

pub fn shows(text: Str) -> Bool { not characters.without_blanks(text).is_empty() }

// `refusal` repeats what the text's type says of an empty one.
pub fn check(text: Str, refusal: Str, field: Str? = none) {
  if not shows(text) { fail calls.invalid(refusal, field: field) }
}
