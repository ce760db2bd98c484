// Where the panel checks the researchers' explanations.
import calls
import icons { Icon }
import widgets/toasts
import ../../share/concerns { Concern }
import ../../share/direction
import ../../share/vocabulary { Vocabulary }
import ../../share/words
import ../../src/glossary
import ../../src/reviews { Waiting }
import ./layout { Empty, Shell }
import ./prose { Name, Prose }
import ./word_parts { Quotation }

view Reviews() at "/to-check" in Shell {
  live waiting = await Server.reviews.waiting()
  live known = await Server.glossary.for_reader()

  <title>"Explanations to check"</title>
  <header>
    <hgroup>
      <h1>"Explanations to check"</h1>
      <p>"You're checking the explanation, not being tested. Your name is never shown."</p>
    </hgroup>
  </header>
  <div class="stack" tabindex="-1">
    for item in @waiting key item.review.word { <ReviewCard item={item} known={@known}/> }
    if @waiting.is_empty() {
      <Empty title="Nothing to check">
        "When a researcher explains a word, it waits here for the panel."
      </Empty>
    }
  </div>
}

view ReviewCard(item: Waiting, known: Vocabulary) {
  live decision = calls.deciding_on(item.review)
  var is_unclear = false

  <article class="card stack review">
    <h2>{item.spelling}</h2>
    if item.excerpt is some(excerpt) { <Quotation excerpt={excerpt} known={known}/> }
    <div class="proposed">
      <h3 class="eyebrow"><Name name={item.author}/> " explains"</h3>
      <p class="meaning"><Prose text={item.review.text} known={known}/></p>
    </div>
    if item.replaces is some(current) {
      <p class="muted replaces">
        "It would replace: “" <Prose text={direction.for_inserting(current)} known={known}/> "”"
      </p>
    }
    if @is_unclear {
      <form
        on.submit={
          await Server.reviews.send_back(@decision.seen, form)
          toasts.show("Sent back to the researchers, without your name.")
        }
      >
        <ConcernChoices/>
        <footer>
          <button type="button" on.click={@is_unclear = false}>"Cancel"</button>
          <button class="primary">"Send it back"</button>
        </footer>
      </form>
    } else {
      <div class="row">
        <button
          class="primary"
          aria-label="That's clear, approve it: {item.spelling}"
          on.click={
            await Server.reviews.approve(@decision.seen)
            toasts.show(
              "Approved. It now appears beside the {words.noun(item.review.word)}.",
              kind: :success,
            )
          }
        >
          <Icon name={icons.check}/>
          "That's clear, approve it"
        </button>
        <button aria-label="Not clear yet: {item.spelling}" on.click={@is_unclear = true}>
          "Not clear yet"
        </button>
      </div>
    }
  </article>
}

view ConcernChoices() {
  <fieldset name="concern">
    <legend>"What should the researchers know?"</legend>
    for concern in Concern.all {
      <label>
        <input
          type="radio"
          name="concern"
          value={concern.name}
          required
          autofocus={concern is :hard_words}
        />
        {concern.label}
      </label>
    }
  </fieldset>
}
