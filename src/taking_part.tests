// When each person last took part, as the coordinator's People screen has it.
import test_tabs { css, in_row }
import time
import server/scenarios { kill, move_clock, start, wait }
import ./account { signed_in }
import ./discussions { starting }
import ./main { play }
import ./marks { Study }
import ./people { panel_member, researcher }
import ./posts

with scenarios

// A scene starts on 1 March, just after 09:00.
fn wait_until(clock: Str, day: Int = 1) {
  moment = time.parse("2027-03-{day.zero_pad(2)}T{clock}:00Z") else never
  wait(moment - Clock.now())
}

// Ada started a discussion at 10:00. Efe is a researcher too.
fn study_at_ten() -> Study {
  study = Study { ada: researcher("ada"), bola: panel_member("bola"), dayo: panel_member("dayo") }
  _ = researcher("efe")
  wait_until("10:00")
  _ = study.ada.send(starting("Plans", "Half of the cohort gets a placebo."))
  study
}

// Bola also replied at 11:00.
fn study_at_eleven() -> Study {
  study = study_at_ten()
  wait_until("11:00")
  study.bola.send(Server.posts.reply(1, "Hello"))
  study
}

fn clock_of(moment: Moment) -> Text { Text("{moment}"[11..16]) }

// Of everyone who has a time, by the start of their email address.
pub fn times() -> List<Text> {
  signed_in("admin")
    .send(Server.people.list())
    .filter_map(person => "{person.email.cut('@').0} {clock_of(try person.last_took_part)}")
    .sorted()
}

test "each person's row says when they last took part, as a post would" with test_tabs {
  play(() => {
    _ = study_at_eleven()
    expect times() == ["ada 10:00", "bola 11:00"]

    wait_until("11:06")
    tab = signed_in("admin").open_tab("/discussions/1")
    on_posts = tab.texts(css(".post time"))
    tab.click("People")
    expect tab.texts(css(".people time")) == on_posts
    expect tab.texts(css(".people .row")).map(row => Text(row.cut(' ').0))
      == ["Study", "ada", "efe", "bola", "dayo"]
    expect tab.texts(css(".took-part")) == [
      "Hasn't taken part yet",
      "Last took part 1 hour ago",
      "Hasn't taken part yet",
      "Last took part 6 minutes ago",
      "Hasn't taken part yet",
    ]
  })
}
