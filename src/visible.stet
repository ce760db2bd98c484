// Writing that shows as nothing. The saved types can't rule it out, since old rows may have it.
import calls
import error { Sentence }
import json { Json }
import ../share/characters
import ./state { Body, Title, UserName, Wording }

pub fn shows(text: Str) -> Bool { not characters.without_blanks(text).is_empty() }

// Such writing is refused as an empty text is. These are worked out when the server is built.
pub const name_refusal = refusal_of_empty<UserName>()
pub const title_refusal = refusal_of_empty<Title>()
pub const body_refusal = refusal_of_empty<Body>()
pub const wording_refusal = refusal_of_empty<Wording>()

// A type's message has to be written out in its `where`, and can't be a constant that's shared. So
// this gets it by having the type read an empty text.
fn refusal_of_empty<T: Json + Owned>() -> Sentence {
  _ = json.decode<T>(`""`) catch refusal { return refusal.reason_as_sentence() }
  panic("the type accepts an empty text")
}

pub fn check(text: Str, refusal: Sentence, field: Str? = none) {
  if not shows(text) { fail calls.invalid("{refusal}", field: field) }
}
