// Who marked which word, which is the forum's main secret. Apart from the rules, only these
// functions touch that table, and those that read or change a mark take a PanelMember, which a
// researcher can't get.
part of state

const marks_to_block = 2

pub spec fn State.has_marked(self, member_id: Str, word: Word) -> Bool {
  @marks.row((word, member_id)) is not none
}

pub spec fn State.differs_only_in_marks_and_terms(self, was: State) -> Bool {
  identical(self, State { ..was, marks: @marks, terms: @terms })
}

// The member's own marks.
pub fn State.marks_by(self, member: PanelMember) -> Map<Word, Mark> {
  claim every word: Word { result.get(word) == @marks.row((word, member.id)) }

  var own = Map<Word, Mark>()
  rows = @marks.all_with_key(it => it.member, member.id).to_map()
  for key, mark in rows {
    invariant every word: Word {
      own.get(word) == if _rest.has((word, member.id)) { none } else { rows.get((word, member.id)) }
    }

    own[key.0] = mark
  }

  own
}

// Marking a word again only replaces the member's row, so it can't count twice.
pub fn State.add_mark(edit self, member: PanelMember, word: Word, spelling: Text) {
  claim @has_marked(member.id, word)

  @marks.put((word, member.id), Mark { spelling })
  if @marks.count_under(word) >= marks_to_block and not @terms.has(word) {
    @terms.insert(word, Term { spelling })
  }
}

// A word that's blocked stays blocked.
pub fn State.remove_mark(edit self, member: PanelMember, word: Word) {
  @marks.remove((word, member.id))
}

// This is for the proofs in secrecy.stet, which would say nothing if it swapped nothing.
pub fn State.with_marks_of(self, other: State) -> State {
  claim identical(result, State { ..self, marks: other.marks })
  claim every member_id: Text {
    every word: Word {
      result.has_marked(member_id, word) == other.has_marked(member_id, word)
    }
  }

  var swapped = copy self
  swapped.marks = copy other.marks
  swapped
}
