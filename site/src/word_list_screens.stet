// The list of all the explained words, and a panel member's list of the words that they've marked.
import icons { Icon }
import text_search
import ../../share/keys
import ../../share/vocabulary { Vocabulary }
import ../../share/words { Word }
import ../../src/glossary
import ../../src/marks
import ./layout { Empty, Shell }
import ./prose { Prose }
import ./settling { settling }

view WordList(edit search: Text = "") at "/words" in Shell {
  live known = await Server.glossary.for_reader()
  live found = @known.entries.keys()
    .sorted_by(keys.alphabetical)
    .filter(word => matches(@known, word, @search))
  live explained = @found.filter(word => not @known.is_blocked(word))
  live blocked = @found.filter(word => @known.is_blocked(word))

  <title>"Word list"</title>
  <header>
    <hgroup>
      <h1>"Word list"</h1>
      <p>"The study's hard words, explained in ways that the panel has approved."</p>
    </hgroup>
  </header>
  if @known.entries.is_empty() {
    <Empty title="No words yet">
      "A word is listed here once two panel members have marked it."
    </Empty>
  } else {
    <input type="search" aria-label="Find a word" placeholder="Find a word" value={edit @search}/>
    if @found.is_empty() {
      <Empty title="No word matches that">"Try just its first few letters."</Empty>
    }
  }
  <dl class="word-list">
    for word in @explained {
      <div>
        <dt><a class="headword" href="/words/{word}">{@known.spelling_of(word)}</a></dt>
        <dd><Prose text={@known.explanation_of(word) else ""} known={@known}/></dd>
      </div>
    }
  </dl>
  if not @blocked.is_empty() {
    <section>
      <h2>"Waiting for an explanation"</h2>
      <ul class="row chips">
        for word in @blocked {
          <li><a href="/words/{word}">{@known.spelling_of(word)}</a></li>
        }
      </ul>
    </section>
  }
}

fn matches(known: Vocabulary, word: Word, search: Str) -> Bool {
  text_search.contains(
    "{known.spelling_of(word)} {known.explanation_of(word) else ""}",
    search.trim(),
  ) or (words.is_phrase(word) and text_search.contains(word, keys.of_word_or_phrase(search)))
}

view MyWords() at "/my-words" in Shell {
  live known = await Server.glossary.for_reader()
  live list = settling(@known)

  <title>"My words"</title>
  <header>
    <hgroup>
      <h1>"My words"</h1>
      <p>"The words that you've marked. Only you can see this list."</p>
    </hgroup>
  </header>
  if @known.own_marks.is_empty() {
    <Empty title="You haven't marked any words">
      "Panel members can tap any word in a post to mark it."
    </Empty>
  }
  <ul class="list my-words" tabindex="-1">
    for word in @known.own_marks.keys().sorted_by(keys.alphabetical) {
      <MarkedWord word={word} known={@known} is_ready={@list.is_ready}/>
    }
  </ul>
}

view MarkedWord(word: Word, known: Vocabulary, is_ready: Bool) {
  live spelling = known.own_marks.get(word) else known.spelling_of(word)

  <li>
    <div>
      <span class="headword">{@spelling}</span>
      if known.explanation_of(known.shown_as(word)) is some(explanation) {
        <p class="understood"><Prose text={explanation} known={known}/></p>
      }
      if known.is_blocked(word) {
        <p class="status warning">"The researchers have been asked to explain it."</p>
      } else if not known.entries.has(word) {
        <p class="status">"Waiting for one more panel member to mark it."</p>
      }
    </div>
    <button
      class="ghost small"
      aria-label="Unmark {@spelling}"
      aria-disabled={not is_ready}
      on.click={if is_ready { await Server.marks.take_back(word) }}
    >
      <Icon name={icons.undo_2}/>
      "Unmark"
    </button>
  </li>
}
