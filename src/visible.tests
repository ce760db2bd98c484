import calls { Edit }
import test_tabs { css }
import server/scenarios
import ./main { play }
import ./posts { Writing }
import ./testing/accounts { signed_in }
import ./testing/requests { starting }
import ./testing/studies { placebo_study }

// Every field in which someone writes what others will read.
table Field   | path: Str          | label: Str               | button: Str         | refusal: Str {
  title       | "/discussions/new" | "Title"                  | "Post"              | "Enter a title of up to 120 characters."
  message     | "/discussions/new" | "Message"                | "Post"              | "Write a message of up to 5,000 characters."
  reply       | "/discussions/1"   | "Your reply"             | "Post reply"        | "Write a message of up to 5,000 characters."
  new_title   | "/discussions/2"   | "Title"                  | "Save"              | "Enter a title of up to 120 characters."
  new_message | "/discussions/2"   | "Message"                | "Save"              | "Write a message of up to 5,000 characters."
  explanation | "/words/placebo"   | "Your explanation"       | "Send to the panel" | "Explain it in up to 200 characters."
  own_name    | "/account"         | "The name on your posts" | "Change name"       | "Enter a name of up to 100 characters."
  their_name  | "/people"          | "Their name"             | "Invite"            | "Enter a name of up to 100 characters."
}

// A zero-width space has always counted as empty.
test "each form refuses invisible writing as it does an empty field" with scenarios, test_tabs {
  (field, typed) = (each(Field.all), each("\u{200b}", "\u{ad} \u{ad}"))
  play(() => {
    placebo_study().block("placebo")
    coordinator = signed_in("admin")
    _ = coordinator.send(starting("Visits", "May we visit?"))
    tab = coordinator.open_tab(field.path)
    match field {
      :title | :message => {
        for label in ["Title", "Message"] { tab.type(label, "Hello") }
      }
      :new_title | :new_message => tab.click("Edit post 1")
      :their_name => tab.type("Their email", "ann@example.com")
      else => {}
    }

    tab.type(field.label, typed)
    tab.click(field.button)
    expect tab.texts(css(".field-error, .form-error")) == [field.refusal]
  })
}

test "a reply of just an emoji is accepted" with scenarios {
  play(() => {
    study = placebo_study()
    study.bola.send(Server.posts.reply(1, "👍"))
    expect study.ada.send(Server.posts.in_discussion(1))[1].writing?.body == "👍"
  })
}

table Unseen  | typed: Str {
  space       | " "
  line        | "\r\n"
  wide_space  | "\u{3000}"
  soft_hyphen | "\u{ad}"
  joiner      | "\u{200d}"
  direction   | "\u{200e}"
  variation   | "\u{fe0f}"
  filler      | "\u{3164}"
  tag         | "\u{e0041}"
  control     | "\u{1}"
  braille     | "\u{2800}"
}

test "any run of spaces and invisible characters shows nothing, until anything else is added" (
  parts: List<Unseen>,
) {
  run = parts.map(part => part.typed).join("")
  seen = each("a", "Ọ", ".", "👍", "\u{2801}")
  expect not shows(run)
    and shows("{run}{seen}")
    and characters.without_blanks("{run}{seen}{run}") == seen
}
