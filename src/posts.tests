import tasks
import test_tabs { css }
import server/scenarios { becomes_true, wait }
import ./discussions { starting }
import ./main { play }
import ./people { panel_member, researcher }

with scenarios

test "a reply reaches others as they read, and moves its discussion to the top" with test_tabs {
  play(() => {
    ada = researcher("ada")
    _ = ada.send(starting("Home visits", "May we visit?"))
    _ = ada.send(starting("Clinic days", "Is Friday good?"))
    (adas_tab, bolas_tab) = (ada.open_tab("/discussions/1"), panel_member("bola").open_tab("/"))
    bolas_tab.click("Home visits")
    bolas_tab.type("Your reply", "Yes, in the morning.")
    bolas_tab.click("Post reply")
    expect bolas_tab.value("Your reply") == ""

    expect becomes_true(5s, () => adas_tab.count(css(".post")) == 2)
    expect adas_tab.texts(css(".post .body")) == ["May we visit?", "Yes, in the morning."]
    expect adas_tab.texts(css(".post strong")) == ["ada", "bola"]
    adas_tab.click("All discussions")
    expect adas_tab.texts(css(".discussions h2")) == ["Home visits", "Clinic days"]
    expect adas_tab.texts(css(".replies")) == ["1 reply", "0 replies"]
  })
}

test "a reply is posted once, whatever the network does" with test_tabs {
  play(() => {
    ada = researcher("ada")
    tab = ada.open_tab("/discussions/{ada.send(starting("Visits", "May we visit?"))}")
    tab.type("Your reply", "Or we can call.")
    tab.set_network(each(:lost_request(1), :lost_reply(1), :repeat(5s)))
    tab.click("Post reply")
    wait(45s)
    expect tab.texts(css(".post .body")) == ["May we visit?", "Or we can call."]
  })
}

test "replies that are sent at the same time are all kept" {
  play(() => {
    id = researcher("ada").send(starting("Visits", "May we visit?"))
    panel = ["bola", "dayo", "efe"].map(name => panel_member(name))
    _ = tasks.map_index(panel.size, i => panel[i].post_call(Server.posts.reply(id, "Yes {i}")))
    replies = panel[0].send(Server.posts.in_discussion(id))[1..].map(post => post.author)
    expect replies.sorted() == ["bola", "dayo", "efe"]
  })
}

test "a discussion that doesn't exist can't be read or replied to" with test_tabs {
  play(() => {
    ada = researcher("ada")
    expect ada.open_tab("/discussions/7").is_visible("There's no such discussion.")
    expect ada.send(Server.posts.reply(each(-1, 0, 1), "Hello")) fails e and e.kind is :not_found
  })
}
