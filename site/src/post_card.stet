// One post in a discussion, with what its reader may do to it.
import avatar { Avatar }
import calls
import drafts
import editing { Draft }
import icons { Icon }
import widgets/dialog
import widgets/relative_time { RelativeTime }
import ../../share/reading { Tap }
import ../../share/vocabulary { Vocabulary }
import ../../share/words
import ../../src/posts { ShownPost, Writing }
import ./blocked_warning { BlockedWarning }
import ./layout { Field, RoleBadge }
import ./prose { Prose }
import ./word_picker { WordPicker }

pub view PostCard(discussion: Int, post: ShownPost, known: Vocabulary, on.pick: Tap) {
  var is_editing = false

  <article
    class="card post"
    class.removed={post.writing is none}
    id="post-{post.position}"
    tabindex="-1"
  >
    if post.writing is some(writing) {
      <Byline post={post}/>
      if @is_editing {
        <PostEditor
          discussion={discussion}
          position={post.position}
          writing={writing}
          known={known}
          on.close={@is_editing = false}
        />
      } else {
        <p class="body">
          <Prose text={writing.body} known={known} is_tappable={true} on.pick={on.pick(value)}/>
        </p>
        <footer>
          if known.is_on_panel {
            <MarkButton position={post.position} writing={writing} known={known}/>
          }
          if post.may_edit {
            <button
              class="ghost small"
              aria-label="Edit post {post.position}"
              on.click={@is_editing = true}
            >
              <Icon name={icons.pencil}/>
              "Edit"
            </button>
          }
          if post.may_remove {
            <RemoveButton discussion={discussion} position={post.position} writing={writing}/>
          }
        </footer>
      }
    } else {
      <p class="muted">"This post has been removed."</p>
    }
  </article>
}

view Byline(post: ShownPost) {
  <header>
    <Avatar name={Str(post.author)}/>
    <p class="byline">
      <strong>{post.author}</strong>
      <RoleBadge role={post.author_role}/>
      <RelativeTime at={post.written_at} is_past={true}/>
      if post.is_edited { <span>"edited"</span> }
    </p>
  </header>
}

view PostEditor(discussion: Int, position: Int, writing: Writing, known: Vocabulary, on.close) {
  var draft = Draft.of(writing)
  live blocked = known.forbidden_in(@draft.body.text(), title: @draft.title.text())

  <form
    edits={edit @draft}
    key={position}
    on.submit={
      await Server.posts.rewrite(discussion, position, form)
      on.close()
    }
  >
    if writing.title is not none { <Field label="Title" value={edit @draft.title} required/> }
    <div>
      <label>"Message" <textarea value={edit @draft.body} required autofocus></textarea></label>
    </div>
    <BlockedWarning blocked={@blocked} known={known}/>
    <drafts.Autosave name="edit of post {position}"/>
    <footer>
      <button
        type="button"
        on.click={
          form.reset()
          on.close()
        }
      >
        "Cancel"
      </button>
      <button class="primary" disabled={not @blocked.is_empty()}>"Save"</button>
    </footer>
  </form>
}

view MarkButton(position: Int, writing: Writing, known: Vocabulary) {
  var is_open = false

  <button class="ghost small" aria-label="Mark words in post {position}" on.click={@is_open = true}>
    <Icon name={icons.highlighter}/>
    "Mark words"
  </button>
  if @is_open {
    <WordPicker
      text={words.with_title(writing.title else "", writing.body)}
      known={known}
      on.close={@is_open = false}
    />
  }
}

view RemoveButton(discussion: Int, position: Int, writing: Writing) {
  live decision = calls.deciding_on(writing)

  <button
    class="ghost small"
    aria-label="Remove post {position}"
    on.click={
      is_sure = await dialog.confirm(
        "Remove this post?",
        detail: "It can't be brought back. Any replies will stay.",
        accept: "Remove it",
        decline: "Keep it",
        is_destructive: true,
      )
      if is_sure {
        await Server.posts.remove(discussion, position, @decision.seen)
      }
    }
  >
    <Icon name={icons.trash_2}/>
    "Remove"
  </button>
}
