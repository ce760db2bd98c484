// The links to the screens that suit someone's role, with a count where work is waiting for them.
import icons { Icon }
import router
import ../../share/roles { Role }
import ../../src/ranking
import ../../src/reviews

pub view Navigation(role: Role) {
  live section = router.segments().first() else "discussions"

  <nav aria-label="Main">
    <a href="/" aria-current={if @section == "discussions" { "page" }}>
      <Icon name={icons.messages_square}/>
      "Discussions"
    </a>
    if role is :panel {
      <ReviewsLink is_current={@section == "to-check"}/>
      <a href="/my-words" aria-current={if @section == "my-words" { "page" }}>
        <Icon name={icons.highlighter}/>
        "My words"
      </a>
    } else {
      <RankingLink is_current={@section == "to-explain"}/>
    }
    <a href="/words" aria-current={if @section == "words" { "page" }}>
      <Icon name={icons.book_open}/>
      "Word list"
    </a>
    if role is :coordinator {
      <a href="/people" aria-current={if @section == "people" { "page" }}>
        <Icon name={icons.users}/>
        "People"
      </a>
    }
  </nav>
}

view ReviewsLink(is_current: Bool) {
  live waiting = Server.reviews.waiting()

  <a href="/to-check" aria-current={if is_current { "page" }}>
    <Icon name={icons.badge_check}/>
    "To check"
    <Count count={@waiting?.size else 0}/>
  </a>
}

view RankingLink(is_current: Bool) {
  live worklist = Server.ranking.worklist()

  <a href="/to-explain" aria-current={if is_current { "page" }}>
    <Icon name={icons.list_ordered}/>
    "To explain"
    if @worklist is some(work) {
      <Count
        count={(work.unexplained + work.to_reword).count(it => it.progress.needs_researcher())}
      />
    }
  </a>
}

view Count(count: Int) {
  if count > 0 { <span class="badge count">"{count}"</span> }
}
