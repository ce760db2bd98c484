import tasks
import test_tabs { css }
import server/scenarios { becomes_true, wait }
import ./main { play }
import ./testing/accounts { panel_member, researcher, signed_in }
import ./testing/requests { starting }
import ./testing/studies { placebo_study }

with scenarios

test "a reply reaches others as they read, and moves its discussion to the top" with test_tabs {
  play(() => {
    ada = researcher("ada")
    _ = ada.send(starting("Home visits", "May we visit?"))
    _ = ada.send(starting("Clinic days", "Is Friday good?"))
    (adas_tab, bolas_tab) = (ada.open_tab("/discussions/1"), panel_member("bola").open_tab("/"))
    bolas_tab.click("Home visits")
    bolas_tab.type("Your reply", "Yes, in the morning.")
    bolas_tab.click("Post reply")
    expect bolas_tab.value("Your reply") == ""

    expect becomes_true(5s, () => adas_tab.count(css(".post")) == 2)
    expect adas_tab.texts(css(".post .body")) == ["May we visit?", "Yes, in the morning."]
    expect adas_tab.texts(css(".post strong")) == ["ada", "bola"]
    adas_tab.click("All discussions")
    expect adas_tab.texts(css(".discussions h2")) == ["Home visits", "Clinic days"]
    expect adas_tab.texts(css(".replies")) == ["1 reply", "0 replies"]
  })
}

test "a reply is posted once, whatever the network does" with test_tabs {
  play(() => {
    ada = researcher("ada")
    tab = ada.open_tab("/discussions/{ada.send(starting("Visits", "May we visit?"))}")
    tab.type("Your reply", "Or we can call.")
    tab.set_network(each(:lost_request(1), :lost_reply(1), :repeat(5s)))
    tab.click("Post reply")
    wait(45s)
    expect tab.texts(css(".post .body")) == ["May we visit?", "Or we can call."]
  })
}

test "replies that are sent at the same time are all kept" {
  play(() => {
    id = researcher("ada").send(starting("Visits", "May we visit?"))
    panel = ["bola", "dayo", "efe"].map(name => panel_member(name))
    _ = tasks.map_index(panel.size, i => panel[i].post_call(Server.posts.reply(id, "Yes {i}")))
    replies = panel[0].send(Server.posts.in_discussion(id))[1..].map(post => post.author)
    expect replies.sorted() == ["bola", "dayo", "efe"]
  })
}

test "a discussion that doesn't exist can't be read or replied to" with test_tabs {
  play(() => {
    ada = researcher("ada")
    expect ada.open_tab("/discussions/7").is_visible("There's no such discussion.")
    expect ada.send(Server.posts.reply(each(-1, 0, 1), "Hello")) fails e and e.kind is :not_found
  })
}

test "an author edits their post, and removes it once they've confirmed" with test_tabs {
  play(() => {
    ada = researcher("ada")
    tab = ada.open_tab("/discussions/{ada.send(starting("Visits", "May we vist?"))}")
    tab.click("Edit post 1")
    tab.type("Title", "Home visits")
    tab.type("Message", "May we visit?")
    tab.click("Save")
    expect tab.texts(css("h1")) == ["Home visits"] and tab.is_visible("edited")
    expect tab.texts(css(".post .body")) == ["May we visit?"]

    tab.click("Remove post 1")
    tab.click("Keep it")
    expect tab.is_visible("May we visit?")
    tab.click("Remove post 1")
    tab.click("Remove it")
    expect tab.is_visible("This post has been removed.") and not tab.is_visible("May we visit?")
    tab.click("All discussions")
    expect tab.is_visible("No discussions yet")
  })
}

test "an edit that's cancelled or saved leaves no draft behind" with test_tabs {
  (button, shown) = each(("Cancel", "May we visit?"), ("Save", "May we call?"))
  play(() => {
    ada = researcher("ada")
    tab = ada.open_tab("/discussions/{ada.send(starting("Visits", "May we visit?"))}")
    tab.click("Edit post 1")
    tab.type("Message", "May we call?")
    tab.click(button)
    tab.reload()
    tab.click("Edit post 1")
    expect tab.value("Message") == shown and not tab.has_text(css("main"), "hasn't been saved")
  })
}

test "a coordinator can remove anyone's post, but nobody else's can be edited" with test_tabs {
  play(() => {
    (ada, bola, coordinator) = (researcher("ada"), panel_member("bola"), signed_in("admin"))
    id = bola.send(starting("My aunt", "She lives at 4 Oke Road."))
    ada.send(Server.posts.reply(id, "Thank you."))
    seen = Writing { title: "My aunt", body: "She lives at 4 Oke Road." }
    rewriting = Server.posts.rewrite(id, 1, Edit.of(seen, Writing { ..seen, body: "Hello" }))
    expect ada.send(rewriting) fails e and e.message == "That isn't your post."
    expect coordinator.send(rewriting) fails e and e.message == "That isn't your post."
    expect ada.send(Server.posts.remove(id, 1, Seen.of(seen))) fails e and e.kind is :forbidden
    expect not ada.open_tab("/discussions/1").is_visible("Remove post 1")

    tab = coordinator.open_tab("/discussions/1")
    expect not tab.is_visible("Edit post 1")
    tab.click("Remove post 1")
    tab.click("Remove it")
    expect bola.send(rewriting) fails e and e.message == "That post has been removed."
    tab.click("All discussions")
    expect tab.texts(css(".discussions h2")) == ["Replies to a removed post"]
    expect tab.texts(css(".replies")) == ["1 reply"]
  })
}

test "a post that has changed isn't edited or removed from a screen that's behind" {
  play(() => {
    ada = researcher("ada")
    id = ada.send(starting("Visits", "First"))
    (first, second) =
      (Writing { title: "Visits", body: "First" }, Writing { title: "Visits", body: "Second" })
    _ = ada.send(Server.posts.rewrite(id, 1, Edit.of(first, second)))

    late_edit = Edit.of(first, Writing { ..first, body: "Third" })
    expect ada.send(Server.posts.rewrite(id, 1, late_edit)) fails e
      and e.code == "changed_elsewhere"
    expect ada.send(Server.posts.remove(id, 1, Seen.of(first))) fails e
      and e.code == "changed_elsewhere"

    no_title = Edit.of(second, Writing { ..second, title: none })
    expect ada.send(Server.posts.rewrite(id, 1, no_title)) fails e and e.kind is :invalid
  })
}

test "the longest posts are saved, whether they have many words or one" with test_tabs {
  play(() => {
    study = placebo_study()
    study.block("placebo")
    many_words = List.filled_by(2_500, i => "{Char(0x2_0000 + i)} ").join("")
    for body in [many_words, "𠀀".repeat(5_000)] { study.ada.send(Server.posts.reply(1, body)) }
    expect study.ada.send(Server.posts.reply(1, "a ".repeat(2_496) + "placebo")) fails e
      and e.message.contains("“placebo”")

    tab = study.bola.open_tab("/discussions/1")
    expect tab.count(css("#post-2 .word")) == 2_500
    tab.paste("Your reply", "a".repeat(5_001))
    tab.click("Post reply")
    expect tab.is_visible("Write a message of up to 5,000 characters.")
  })
}
