// The rings that the Loops screen draws, one for each failed loop.
import test_tabs { BrowserTab, css }
import server/scenarios
import ./main { play }
import ./testing/mines { open_mine }

with scenarios, test_tabs

// Opens the Loops screen of a survey whose one loop goes through these markers, and fails.
fn open_ring(names: [Text]) -> BrowserTab {
  mine = open_mine(names)
  for i, name in names { mine.ann_reports(name, names[(i + 1) % names.size], 7) }
  mine.ann.open_tab("/surveys/{mine.id}/loops")
}

test "a ring names its markers and differences if it has up to 20 readings" {
  play(() => {
    count = each(15, 20, 21)
    stations = List.filled_by(count, i => "Station {i}")
    mine = open_mine(stations)
    for i in 0..count { mine.ann_reports(stations[i], stations[(i + 1) % count], 7) }

    tab = mine.ann.open_tab("/surveys/{mine.id}/loops")
    named: List<Text> = if count <= 20 { stations[count - 1..] + stations[..count - 1] } else { [] }
    expect tab.texts(css(".ring .name")) == named
    expect tab.texts(css(".ring .rise")) == List<Text>.filled(named.size, "+7")
    expect tab.count(css(".ring .reading text")) == count
    expect tab.count(css(".ring .reading:has(text) ~ .reading .line")) == 0  // None is run over.
  })
}

// Each name is whole and inside its card, and is clear of the other names and of every figure.
fn expect_legible_names(tab: BrowserTab, names: [Text]) {
  expect tab.texts(css(".ring .name")).sorted() == names.sorted()
  for width in [1280, 800, 390, 320] {
    tab.resize(width, 800)
    (card, boxes) = (tab.bounding_box(css(".loop-card")), tab.bounding_boxes(css(".ring .name")))
    others = tab.bounding_boxes(css(".ring text, .ring .reading rect, .loop-card > p"))
    expect card.x + card.width <= F64(width) and not tab.overflows_horizontally(css(".loop-card"))
    for i, box in boxes {
      expect card.x < box.x and box.x + box.width < card.x + card.width
      expect card.y < box.y and box.y + box.height < card.y + card.height
      expect not (others + boxes[..i]).any(other => other.overlaps(box))
    }
  }
}

test "a ring gives long names in full, on a phone too" {
  play(() => {
    names = ["BM"] + List.filled_by(16, i => "Level {3 + i / 8} station {10 + i % 8}")
    expect_legible_names(open_ring(names), names)
  })
}

test "a ring has room for the widest names, whether or not they have spaces" {
  set_time_limit(2m)
  play(() => {
    stem = each("W".repeat(23), "WWWW WWWW WWWW WWWW WWW", "W".repeat(10))
    names =
      List.filled_by(each(2, 7, 9, 10, 19, 20), i => "{stem}{"ABCDEFGHIJKLMNOPQRST"[i..i + 1]}")
    expect_legible_names(open_ring(names), names)
  })
}
