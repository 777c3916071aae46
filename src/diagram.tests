// Measures the drawing of a group, and the floor plan, in Chromium.
import test_tabs { BoundingBox, BrowserTab, css }
import server/scenarios
import ./desks { seat_at }
import ./logins { invite_listed }
import ./main { play }
import ./office { ask_for, Office, open_office }
import ./people { add_person, find_person }

fn right_of(box: BoundingBox) -> F64 { box.x + box.width }

fn bottom_of(box: BoundingBox) -> F64 { box.y + box.height }

// The arrow is a box with no top, so its ends are that box's upper corners.
fn expect_arrow_under_the_cards(tab: BrowserTab) {
  (cards, arrow) = (tab.bounding_boxes(css(".stop")), tab.bounding_box(css(".way-back")))
  (first, last) = (cards[0], cards[cards.size - 1])
  expect last.x < right_of(arrow) < right_of(last) and first.x < arrow.x < right_of(first)
  expect 0.0 <= arrow.y - bottom_of(last) < 10.0
}

// On a phone the cards are in a column, and the arrow is a box with no right side.
fn expect_arrow_beside_the_cards(tab: BrowserTab) {
  (cards, arrow) = (tab.bounding_boxes(css(".stop")), tab.bounding_box(css(".way-up")))
  (first, last) = (cards[0], cards[cards.size - 1])
  expect last.y < bottom_of(arrow) < bottom_of(last) and first.y < arrow.y < bottom_of(first)
  expect 0.0 <= first.x - right_of(arrow) < 10.0
}

test "the closing arrow of a circle of four runs from its last card to its first"
    with scenarios, test_tabs {
  play(() => {
    Office { pat, ann, bo, cy, .. } = open_office()
    di = invite_listed(pat, add_person(pat, "Di", find_person(pat, "Mia").id), "Di")
    seat_at(pat, "Di", "D4")
    for (person, label) in [(ann, "D2"), (bo, "D3"), (cy, "D4"), (di, "D1")] {
      ask_for(person, label)
    }

    tab = pat.open_tab("/groups")
    for width in [1280, 1920] {
      tab.resize(width, 800)
      expect tab.texts(css(".stop .name")) == ["Bo", "Cy", "Di", "Ann"]
      expect_arrow_under_the_cards(tab)
    }
  })
}

test "a label that wraps doesn't touch its person's name" with scenarios, test_tabs {
  play(() => {
    here = open_office()
    _ = here.add_circle("NORTH-10", 7)
    tab = here.admin.open_tab("/groups")
    names = tab.bounding_boxes(css(".stop .name"))
    for at, label in tab.bounding_boxes(css(".stop-label")) {
      // The first part says that its box holds both lines.
      expect label.height > 40.0 and bottom_of(label) <= names[at].y
    }
  })
}

test "at any size and width, the arrow joins the ends and every word can be read"
    with scenarios, test_tabs {
  set_time_limit(5m)
  (row, size) = each(("A", 2), ("A", 3), ("A", 7), ("A", 40), (widest, 2), (widest, 7))
  play(() => {
    here = open_office()
    _ = here.add_circle(row, size)
    tab = here.admin.open_tab("/groups")
    for width in [640, 900, 1280, 1920] {
      tab.resize(width, 800)
      expect_arrow_under_the_cards(tab)
      expect_tidy_cards(tab)

      // The caption is in view however far the circle scrolls, and doesn't hide the arrow's ends.
      caption = tab.bounding_box(css(".way-back span"))
      for around in [".scroller", ".way-back"].map(it => tab.bounding_box(css(it))) {
        expect around.x <= caption.x and right_of(caption) <= right_of(around)
      }

      expect not tab.bounding_box(css(".scroller ol")).overlaps(caption)
    }

    tab.resize(390, 800)
    expect_arrow_beside_the_cards(tab)
    expect_tidy_cards(tab)
  })
}

// With a digit, this makes the widest label that's allowed.
const widest = "WWWWWWWWWWW"

fn expect_tidy_cards(tab: BrowserTab) {
  parts = [".stop-label", ".stop .name", ".stop small"].map(it => tab.bounding_boxes(css(it)))
  for at, card in tab.bounding_boxes(css(".stop")) {
    for kind, boxes in parts {
      expect right_of(boxes[at]) <= right_of(card) and bottom_of(boxes[at]) <= bottom_of(card)
      expect parts[..kind].all(earlier => not earlier[at].overlaps(boxes[at]))
    }
  }

  expect not tab.overflows_horizontally(css("html"))
}

test "a label that wraps on the floor plan doesn't touch its occupant's name"
    with scenarios, test_tabs {
  row = each("WORKSHOP-10", widest)
  play(() => {
    here = open_office()
    _ = here.add_circle(row, 2)
    tab = here.admin.open_tab("/floor")
    tab.type("Find a person or a desk", "{row}0")
    (label, tile) = (tab.bounding_box(css(".desk-label")), tab.bounding_box(css(".desk")))
    expect label.height > 40.0 and bottom_of(label) <= tab.bounding_box(css(".occupant")).y
    expect right_of(label) <= right_of(tile)
  })
}
