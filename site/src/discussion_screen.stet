// One discussion: its posts, and the form to reply.
import drafts
import editing { Draft }
import icons { Icon }
import ../../share/reading { Tap }
import ../../share/vocabulary { Vocabulary }
import ../../src/glossary
import ../../src/posts { Body }
import ./blocked_warning { BlockedWarning }
import ./colour_legend { ColourLegend }
import ./layout { Shell, untitled }
import ./post_card { PostCard }
import ./prose { Prose, plain_prose }
import ./word_dialog { WordDialog }

view Discussion(id: Int) at "/discussions/{id}" in Shell {
  live all_posts = await Server.posts.in_discussion(id)
  live known = await Server.glossary.for_reader()
  live title = @all_posts.first()?.writing?.title
  var picked: Tap? = none

  <title>{plain_prose(@title else untitled)}</title>
  <div class="stack opening">
    <a class="back" href="/"><Icon name={icons.arrow_left}/>"All discussions"</a>
    <h1>
      if @title is some(title) {
        <Prose text={title} known={@known} is_tappable={true} on.pick={@picked = value}/>
      } else {
        {untitled}
      }
    </h1>
    <ColourLegend is_on_panel={@known.is_on_panel}/>
  </div>
  <div class="stack">
    for post in @all_posts {
      <PostCard discussion={id} post={post} known={@known} on.pick={@picked = value}/>
    }
  </div>
  <ReplyForm discussion={id} known={@known}/>
  if @picked is some(tap) {
    <WordDialog tap={tap} known={@known} on.close={@picked = none}/>
  }
}

view ReplyForm(discussion: Int, known: Vocabulary) {
  var draft = Draft<Body>.blank()
  live blocked = known.forbidden_in(@draft.text())

  <form
    class="card"
    edits={edit @draft}
    key={discussion}
    on.submit={
      await Server.posts.reply(discussion, form)
      form.reset()
    }
  >
    <div><label>"Your reply" <textarea value={edit @draft} required></textarea></label></div>
    <BlockedWarning blocked={@blocked} known={known}/>
    <drafts.Autosave name="reply"/>
    <footer>
      <button class="primary" disabled={not @blocked.is_empty()}>"Post reply"</button>
    </footer>
  </form>
}
