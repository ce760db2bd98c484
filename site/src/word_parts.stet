// What the screens about words share.
import ../../share/progress { Progress }
import ../../share/vocabulary { Vocabulary }
import ../../src/usage { Excerpt }
import ./prose { Name, Prose }

pub view ProgressBadge(progress: Progress) {
  <span
    class="badge progress"
    class.warning={progress.needs_researcher()}
    class.success={progress is :approved}
  >
    {progress.label}
  </span>
}

pub view Quotation(excerpt: Excerpt, known: Vocabulary) {
  <blockquote class="excerpt">
    <p><Prose text={excerpt.text} known={known}/></p>
    <a href="/discussions/{excerpt.discussion}#post-{excerpt.position}">
      "From " <Name name={excerpt.author}/> "'s post"
    </a>
  </blockquote>
}
