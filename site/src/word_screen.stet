// One word that the panel has asked about: its explanation, where it's used, and for a researcher,
// the form to explain it.
import ../../share/words
import ../../src/glossary
import ./explanation_form { ExplanationForm }
import ./layout { Shell }
import ./prose { Prose }
import ./word_parts { ProgressBadge, Quotation }

view WordScreen(written: Text) at "/words/{written}" in Shell {
  live details = await Server.glossary.details(written)
  live known = await Server.glossary.for_reader()
  live spelling = @known.spelling_of(@details.word)
  live times = if @details.uses == 1 { "once" } else { @details.uses.with_noun("time", "times") }

  <title>"{@spelling}"</title>
  <header>
    <hgroup>
      <h1>{@spelling}</h1>
      <p>"Used {@times}, in {@details.post_count.with_noun("post", "posts")}"</p>
    </hgroup>
    <ProgressBadge progress={@details.progress}/>
  </header>
  if @known.explanation_of(@details.word) is some(explanation) {
    <div class="card stack">
      <h2 class="eyebrow">"Approved by the panel"</h2>
      <p class="meaning"><Prose text={explanation} known={@known}/></p>
    </div>
  } else {
    <p>
      "Researchers can't use this {words.noun(@details.word)} in a new post until a panel member approves an explanation."
    </p>
  }
  if not @known.is_on_panel { <ExplanationForm details={@details} known={@known}/> }
  if not @details.excerpts.is_empty() {
    <section>
      <h2>"Where it's used"</h2>
      <ul class="excerpts">
        for excerpt in @details.excerpts key (excerpt.discussion, excerpt.position) {
          <li><Quotation excerpt={excerpt} known={@known}/></li>
        }
      </ul>
    </section>
  }
}
