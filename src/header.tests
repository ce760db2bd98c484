// The header, from a narrow phone up.
import test_tabs { BoundingBox, BrowserTab, css, open_blank_tab }
import server/scenarios
import ./main { play }
import ./testing/accounts { panel_member, signed_in }
import ./testing/requests { renaming }

with scenarios, test_tabs

fn is_inside(inner: BoundingBox, outer: BoundingBox) -> Bool {
  inner.x >= outer.x
    and inner.y >= outer.y
    and inner.x + inner.width <= outer.x + outer.width
    and inner.y + inner.height <= outer.y + outer.height
}

fn expect_header_fits(tab: BrowserTab, width: Int) {
  tab.resize(width, 640)
  header = tab.bounding_box(css(".shell > header"))
  parts = [css(".brand"), "Your account", "Sign out"].map(target => tab.bounding_box(target))
  for i, part in parts {
    expect (width, i, is_inside(part, header)) == (width, i, true)
    expect not parts[..i].any(other => other.overlaps(part))
  }

  expect not tab.overflows_horizontally(css("html, .shell > header, .brand, .me"))
}

test "the account's button and Sign out are whole, and inside the header, on a narrow phone" {
  play(() => {
    for reader in [signed_in("admin"), panel_member("bola")] {
      tab = reader.open_tab("/")
      for width in [320, 340, 360] { expect_header_fits(tab, width) }
    }
  })
}

test "so they are at any width, with the longest name, and with a touch screen's larger buttons" {
  set_time_limit(2m)
  has_touch_screen = each(true, false)
  play(() => {
    member = panel_member("bola")
    _ = member.send(renaming("bola", "{"W".repeat(49)} {"W".repeat(50)}"))
    for (device, reader) in [("first", signed_in("admin")), ("second", member)] {
      reader.open_tab("/", browser: device).close()  // This signs the device in.
      tab = open_blank_tab(browser: device)
      if has_touch_screen { tab.add_touch_screen() }
      tab.visit("/")
      for width in 320..400 by 10 { expect_header_fits(tab, width) }

      // The header moves to the side above 768.
      for width in [480, 640, 768, 769, 1280] { expect_header_fits(tab, width) }
    }
  })
}
