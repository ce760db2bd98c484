// The form that starts a discussion.
import drafts
import editing { Draft }
import router
import ../../src/discussions { Opening }
import ../../src/glossary
import ./blocked_warning { BlockedWarning }
import ./layout { Field, Shell }

view NewDiscussion() at "/discussions/new" in Shell {
  live known = await Server.glossary.for_reader()
  var draft = Draft<Opening>.blank()
  live blocked = @known.forbidden_in(@draft.body.text(), title: @draft.title.text())

  <title>"Start a discussion"</title>
  <h1>"Start a discussion"</h1>
  <form
    class="card"
    edits={edit @draft}
    key={1}
    on.submit={
      id = await Server.discussions.start(form)
      form.reset()
      router.push("/discussions/{id}")
    }
  >
    <Field label="Title" value={edit @draft.title} required autofocus/>
    <div>
      <label>"Message" <textarea class="long" value={edit @draft.body} required></textarea></label>
    </div>
    <BlockedWarning blocked={@blocked} known={@known}/>
    <drafts.Autosave name="new discussion"/>
    <footer>
      <button
        type="button"
        on.click={
          form.reset()
          router.push("/")
        }
      >
        "Cancel"
      </button>
      <button class="primary" disabled={not @blocked.is_empty()}>"Post"</button>
    </footer>
  </form>
}
