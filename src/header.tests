// The header, from a narrow phone up.
import test_tabs { BoundingBox, BrowserTab, css }
import server/scenarios
import ./account { signed_in }
import ./main { play }
import ./people { panel_member }

with scenarios, test_tabs

fn is_inside(inner: BoundingBox, outer: BoundingBox) -> Bool {
  inner.x >= outer.x
    and inner.y >= outer.y
    and inner.x + inner.width <= outer.x + outer.width
    and inner.y + inner.height <= outer.y + outer.height
}

fn expect_header_fits(tab: BrowserTab, width: Int) {
  tab.resize(width, 640)
  header = tab.bounding_box(css(".shell > header"))
  parts = [css(".brand"), "Your account", "Sign out"].map(target => tab.bounding_box(target))
  for i, part in parts {
    expect (width, i, is_inside(part, header)) == (width, i, true)
    expect not parts[..i].any(other => other.overlaps(part))
  }

  expect not tab.overflows_horizontally(css("html, .shell > header, .brand, .me"))
}

test "the account's button and Sign out are whole, and inside the header, on a narrow phone" {
  play(() => {
    for reader in [signed_in("admin"), panel_member("bola")] {
      tab = reader.open_tab("/")
      for width in [320, 340, 360] { expect_header_fits(tab, width) }
    }
  })
}
