// The first screen, which lists the discussions.
import avatar { Avatar }
import icons { Icon }
import extra/data_table/pagination { Pagination }
import widgets/relative_time { RelativeTime }
import ../../share/vocabulary { Vocabulary }
import ../../src/discussions { Summary }
import ../../src/glossary
import ../../src/ranking
import ../../src/reviews
import ./layout { Empty, RoleBadge, Shell, untitled }
import ./prose { Prose }

view Home(edit page: Int = 1) at "/" in Shell {
  live listing = await Server.discussions.list(@page)
  live known = await Server.glossary.for_reader()

  <title>"Discussions"</title>
  <header>
    <hgroup>
      <h1>"Discussions"</h1>
      <p>"The study's plans, talked over with the advisory panel."</p>
    </hgroup>
    <a class="button primary" href="/discussions/new">
      <Icon name={icons.plus}/>
      "Start a discussion"
    </a>
  </header>
  if @known.is_on_panel { <CheckingReminder/> } else { <ExplainingReminder/> }
  if @listing.discussions.is_empty() {
    <Empty title="No discussions yet">"Share a plan or ask a question to get things going."</Empty>
  }
  <ul class="list discussions">
    for summary in @listing.discussions { <DiscussionRow summary={summary} known={@known}/> }
  </ul>
  if @listing.page_count > 1 {
    <Pagination page={@listing.page} page_count={@listing.page_count} on.change={@page = value}/>
  }
}

view CheckingReminder() {
  live waiting = Server.reviews.waiting()
  live count = @waiting?.size else 0

  if @count > 0 {
    <div class="card reminder">
      <p>
        "The researchers would like you to check {@count.with_noun("explanation", "explanations")}."
      </p>
      <a class="button" href="/to-check">"Check now"</a>
    </div>
  }
}

view ExplainingReminder() {
  live worklist = Server.ranking.worklist()
  live to_do = (@worklist?.unexplained else []).filter(it => it.progress.needs_researcher())

  if not @to_do.is_empty() {
    <div class="card reminder">
      <p>"The most used words that still need explaining:"</p>
      <ul class="row chips">
        for row in @to_do[..min(3, @to_do.size)] key row.word {
          <li><a href="/words/{row.word}">{row.spelling}</a></li>
        }
      </ul>
    </div>
  }
}

view DiscussionRow(summary: Summary, known: Vocabulary) {
  <li>
    <Avatar name={Str(summary.author)}/>
    <div>
      <h2>
        <a href="/discussions/{summary.id}">
          <Prose text={summary.title else untitled} known={known}/>
        </a>
      </h2>
      <p class="first-words"><Prose text={summary.preview} known={known}/></p>
      <p class="byline">
        <span>{summary.author}</span>
        <RoleBadge role={summary.author_role}/>
        <span class="replies">{summary.reply_count.with_noun("reply", "replies")}</span>
        <RelativeTime at={summary.last_posted_at} is_past={true}/>
      </p>
    </div>
  </li>
}
