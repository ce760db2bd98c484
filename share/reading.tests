// Compares what's drawn with a plain reading of NOTES.md, on rows of just two words, so that
// phrases often overlap.
import ./direction { showable }
import ./vocabulary { Entry }

type Letter = a | b
type Standing = marked | blocked | explained

test "each word has the look and the explanation that the notes give it" (
  letters: List<Letter>,
  choices: List<(u8, u8, Standing)>,
) {
  row = letters[..min(letters.size, 10)].map(letter => Text(letter.name)) + ["a"]
  var standings = Map<Text, Standing>()
  for (start, size, standing) in choices {
    first = Int(start) % row.size
    standings[row[first..min(row.size, first + 1 + Int(size) % 4)].join(" ")] = standing
  }

  var known = Vocabulary { entries: Map(), is_on_panel: true, own_marks: Map() }
  for word, standing in standings {
    match standing {
      :marked => known.own_marks[word] = showable(word)
      :blocked => known.entries[word] = Entry { spelling: showable(word), explanation: none }
      :explained => known.entries[word] = Entry {
        spelling: showable(word),
        explanation: "of {word}",
      }
    }
  }

  var uses = List<Use>()
  for first in 0..row.size {
    for last in first..row.size {
      word = row[first..last + 1].join(" ")
      if standings.get(word) is some(standing) { uses.push(Use { word, first, last, standing }) }
    }
  }

  explained = uses.filter(use => use.standing is :explained)
  shown = explained.filter(
    use => explained.count(it => it.first <= use.first and use.last <= it.last) == 1
  )

  var drawn = ""
  for stretch in stretches(showable(row.join("-")), known) {
    for place in stretch.places {
      drawn.add(place.piece.text)
      expect place.gloss(known)
        == shown.first_where(use => 2 * use.last == place.at).map(use => "of {use.word}")

      phrases = uses
        .filter(use => use.first < use.last and 2 * use.first <= place.at <= 2 * use.last)
        .map(use => use.standing)
      look = Look {
        is_blocked: phrases.has(:blocked),
        is_explained: phrases.has(:explained),
        is_marked: phrases.has(:marked),
      }

      expect stretch.look == if phrases.is_empty() { none } else { look }
    }
  }

  expect drawn == row.join("-")
}

data Use { word: Text, first: Int, last: Int, standing: Standing }
