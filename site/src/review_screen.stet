// Where the panel checks the researchers' explanations.
import calls
import icons { Icon }
import widgets/toasts
import ../../share/concerns { Concern }
import ../../share/vocabulary { Vocabulary }
import ../../share/words
import ../../src/glossary
import ../../src/reviews { Waiting }
import ./layout { Empty, Shell }
import ./prose { Name, Prose, QuotedProse }
import ./settling { settling }
import ./word_parts { Quotation }

view Reviews() at "/to-check" in Shell {
  live waiting = await Server.reviews.waiting()
  live known = await Server.glossary.for_reader()
  var form_toggles = 0  // A card's form moves the cards below it when it opens or closes.
  live list = settling((@waiting, @known, @form_toggles))

  <title>"Explanations to check"</title>
  <header>
    <hgroup>
      <h1>"Explanations to check"</h1>
      <p>"You're checking the explanation, not being tested. Your name is never shown."</p>
    </hgroup>
  </header>
  <div class="stack" tabindex="-1">
    for item in @waiting key item.review.word {
      <ReviewCard
        item={item}
        known={@known}
        is_ready={@list.is_ready}
        on.toggle_form={@form_toggles += 1}
      />
    }
    if @waiting.is_empty() {
      <Empty title="Nothing to check">
        "When a researcher explains a word, it waits here for the panel."
      </Empty>
    }
  </div>
}

view ReviewCard(item: Waiting, known: Vocabulary, is_ready: Bool, on.toggle_form) {
  live decision = calls.deciding_on(item.review)
  var is_unclear = false

  fn toggle_form() {
    @is_unclear = not @is_unclear
    on.toggle_form()
  }

  <article class="card stack review">
    <h2>{item.spelling}</h2>
    if item.excerpt is some(excerpt) { <Quotation excerpt={excerpt} known={known}/> }
    <div class="proposed">
      <h3 class="eyebrow"><Name name={item.author}/> " explains"</h3>
      <p class="meaning"><Prose text={item.review.text} known={known}/></p>
    </div>
    if item.replaces is some(current) {
      <p class="muted replaces">
        "It would replace: " <QuotedProse text={current} known={known}/>
      </p>
    }
    if @is_unclear {
      <form
        on.submit={
          await Server.reviews.send_back(@decision.seen, form)
          toasts.show("Sent back to the researchers, without your name.")
        }
      >
        <ConcernChoices/>
        <footer>
          <button type="button" on.click={toggle_form()}>"Cancel"</button>
          <button class="primary">"Send it back"</button>
        </footer>
      </form>
    } else {
      <div class="row">
        <button
          class="primary"
          aria-label="That's clear, approve it: {item.spelling}"
          aria-disabled={not is_ready}
          on.click={
            if not is_ready { return }
            await Server.reviews.approve(@decision.seen)
            toasts.show(
              "Approved. It now appears beside the {words.noun(item.review.word)}.",
              kind: :success,
            )
          }
        >
          <Icon name={icons.check}/>
          "That's clear, approve it"
        </button>
        <button
          aria-label="Not clear yet: {item.spelling}"
          aria-disabled={not is_ready}
          on.click={if is_ready { toggle_form() }}
        >
          "Not clear yet"
        </button>
      </div>
    }
  </article>
}

view ConcernChoices() {
  <fieldset name="concern">
    <legend>"What should the researchers know?"</legend>
    for concern in Concern.all {
      <label>
        <input
          type="radio"
          name="concern"
          value={concern.name}
          required
          autofocus={concern is :hard_words}
        />
        {concern.label}
      </label>
    }
  </fieldset>
}
