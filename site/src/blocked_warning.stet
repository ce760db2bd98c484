// Tells a researcher, as they type, which words the server would refuse. Each links to the
// screen where it can be explained, so a form that shows this needs `drafts.Autosave` too.
import icons { Icon }
import ../../share/vocabulary { Vocabulary }
import ../../share/words { Word }

pub view BlockedWarning(blocked: List<Word>, known: Vocabulary) {
  <div role="status" class="blocked-warning">
    if not blocked.is_empty() {
      <div class="alert warning">
        <Icon name={icons.hand}/>
        <div class="stack">
          <p>
            if blocked.size == 1 {
              "This {words.noun(blocked[0])} is blocked until the panel approves an explanation. Reword, or explain it:"
            } else if blocked.any(words.is_phrase) {
              "These are blocked until the panel approves explanations. Reword, or explain them:"
            } else {
              "These words are blocked until the panel approves explanations. Reword, or explain them:"
            }
          </p>
          <ul class="row chips">
            for word in blocked {
              <li><a href="/words/{word}">{known.spelling_of(word)}</a></li>
            }
          </ul>
        </div>
      </div>
    }
  </div>
}
