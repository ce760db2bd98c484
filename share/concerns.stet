// Why a panel member may send an explanation back. They choose one of these and don't write a note,
// since how someone writes could give them away.
pub table Concern | label: Str {
  hard_words      | "It has other hard words in it"
  needs_example   | "An everyday example would help"
  too_long        | "It's too long"
  unclear         | "I still don't understand it"
}
