// The researchers' list of blocked words, with the most used first.
import extra/data_table
import ../../src/ranking { Ranked }
import ./layout { Empty, Shell }
import ./word_parts { ProgressBadge }

view Ranking() at "/to-explain" in Shell {
  live worklist = await Server.ranking.worklist()
  live unexplained = @worklist.unexplained

  <title>"Words to explain"</title>
  <header>
    <hgroup>
      <h1>"Words to explain"</h1>
      <p>"At least two panel members don't know each of these. The most used come first."</p>
    </hgroup>
  </header>
  if @unexplained.is_empty() {
    <Empty title="No words are blocked">
      "A word is listed here once two panel members have marked it."
    </Empty>
  } else {
    <dl class="stats">
      <div><dt>"Blocked"</dt><dd>"{@unexplained.size}"</dd></div>
      <div>
        <dt>"Waiting for you"</dt>
        <dd>"{@unexplained.count(it => it.progress.needs_researcher())}"</dd>
      </div>
      <div>
        <dt>"With the panel"</dt><dd>"{@unexplained.count(it => it.progress is :with_panel)}"</dd>
      </div>
    </dl>
    <RankingTable rows={@unexplained}/>
  }
  if not @worklist.to_reword.is_empty() {
    <section>
      <h2>"Explanations to reword"</h2>
      <p class="muted">"These words aren't blocked, but their explanations need another look."</p>
      <ul class="list to-reword">
        for row in @worklist.to_reword key row.word {
          <li>
            <div><a href="/words/{row.word}">{row.spelling}</a></div>
            <ProgressBadge progress={row.progress}/>
          </li>
        }
      </ul>
    </section>
  }
}

view RankingTable(rows: List<Ranked>) {
  live most_uses = max(1, rows.map(row => row.uses).max() else 0)
  live columns = [
    data_table.column("word", "Word"),  // It sorts by the key, in which a hyphen is a space.
    data_table.column("uses", "Times used"),
    data_table.column("post_count", "Posts", numeric: true),
    data_table.column("progress", "Explanation"),
  ]
  live table =
    data_table.table(rows, row => row.word, @columns, default_sort: "-uses", is_paged: false)

  <data_table.Table table={@table} label="Blocked words" class="ranking">
    view cell(row, field) {
      match field {
        "word" => <a class="row-link headword" href="/words/{row.word}">{row.spelling}</a>
        "uses" => <span class="uses">
          <span class="number">{row.uses.with_commas()}</span>
          <span class="track"><span style.width="{row.uses * 100 / @most_uses}%"></span></span>
        </span>
        "progress" => <ProgressBadge progress={row.progress}/>
        else => <span class="post-count">{@table.cell_text(row, field)}</span>
      }
    }
  </data_table.Table>
}
