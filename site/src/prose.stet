// Draws what someone wrote, with each approved explanation beside its word or phrase. Every screen
// shows people's writing through this file, which takes it as it was typed.
import ../../share/direction { Showable, showable }
import ../../share/reading { Look, Place, Tap }
import ../../share/vocabulary { Vocabulary }

// A post's words can be tapped. They aren't buttons, since a screen reader would then stop at each.
// WordPicker serves the keyboard.
pub view Prose(text: Str, known: Vocabulary, is_tappable: Bool = false, on.pick: Tap) {
  live shown = showable(text)
  live stretches = reading.stretches(@shown, known)

  for stretch in @stretches {
    <Unit look={stretch.look}>
      for place in stretch.places {
        stands_out = not place.spans.is_empty()
        if is_tappable and place.piece.word is not none and (known.is_on_panel or stands_out) {
          <span
            class="tappable"
            role="presentation"
            on.click={on.pick(Tap { text: @shown, at: place.at })}
          >
            <KnownPiece place={place} known={known}/>
          </span>
        } else if stands_out {
          <KnownPiece place={place} known={known}/>
        } else {
          {place.piece.text}
        }
      }
    </Unit>
  }
}

view Unit(look: Look?, children: view()) {
  if look is some(phrase) {
    <span
      class="phrase"
      class.blocked={phrase.is_blocked}
      class.explained={phrase.is_explained}
      class.marked={phrase.is_marked}
    >
      children()
    </span>
  } else {
    children()
  }
}

view KnownPiece(place: Place, known: Vocabulary) {
  if place.piece.word is some(word) {
    term = known.shown_as(word)
    <span
      class="word"
      class.blocked={known.is_blocked(term)}
      class.explained={known.explanation_of(term) is not none}
      class.marked={known.own_marks.has(word)}
    >
      {place.piece.text}
    </span>
    if place.gloss(known) is some(explanation) {
      " "
      <Gloss explanation={explanation}/>
    }
  } else {
    <span class="join">{place.piece.text}</span>
  }
}

pub view Gloss(explanation: Str) {
  <bdi dir="ltr" class="gloss">"({direction.for_inserting(explanation)})"</bdi>
}

// An explanation that's quoted in the middle of a sentence.
pub view QuotedProse(text: Str, known: Vocabulary) {
  "“" <Prose text={Text(direction.for_inserting(text))} known={known}/> "”"
}

// Someone's name in the middle of a sentence.
pub view Name(name: Showable) { <bdi dir="ltr">{direction.for_inserting(Str(name))}</bdi> }

// For a place that holds only plain text, such as the tab's title, and so shows no explanations.
pub fn plain_prose(text: Str) -> Text { Text(showable(text)) }
