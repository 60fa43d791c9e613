// The rings that the Loops screen draws, one for each failed loop.
import test_tabs { BrowserTab, css }
import server/scenarios { wait }
import ./main { play }
import ./testing/mines { Mine, open_mine }

with scenarios, test_tabs

// Its one loop goes through these markers, and fails.
fn mine_round(names: [Text]) -> Mine {
  mine = open_mine(names)
  for i, name in names { mine.ann_reports(name, names[(i + 1) % names.size], 7) }
  mine
}

fn open_ring(names: [Text]) -> BrowserTab {
  mine = mine_round(names)
  mine.ann.open_tab("/surveys/{mine.id}/loops")
}

test "a ring names its markers and differences if it has up to 20 readings" {
  play(() => {
    count = each(15, 20, 21)
    stations = List.filled_by(count, i => "Station {i}")
    tab = open_ring(stations)
    named: List<Text> = if count <= 20 { stations[count - 1..] + stations[..count - 1] } else { [] }
    expect tab.texts(css(".ring .name")) == named
    expect tab.texts(css(".ring .rise")) == List<Text>.filled(named.size, "+7")
    expect tab.count(css(".ring .reading text")) == count
    expect tab.count(css(".ring .reading:has(text) ~ .reading .line")) == 0  // None is run over.
  })
}

// Each name is whole and inside its card, and is clear of the other names and of every figure.
fn expect_legible_names(tab: BrowserTab, names: [Text]) {
  expect tab.texts(css(".ring .name")).sorted() == names.sorted()
  for width in [1280, 800, 390, 320] {
    tab.resize(width, 800)
    (card, boxes) = (tab.bounding_box(css(".loop-card")), tab.bounding_boxes(css(".ring .name")))
    others = tab.bounding_boxes(css(".ring text, .ring .reading rect, .loop-card > p"))
    expect card.x + card.width <= F64(width) and not tab.overflows_horizontally(css(".loop-card"))
    for i, box in boxes {
      expect card.x < box.x and box.x + box.width < card.x + card.width
      expect card.y < box.y and box.y + box.height < card.y + card.height
      expect not (others + boxes[..i]).any(other => other.overlaps(box))
    }
  }
}

test "a ring gives long names in full, on a phone too" {
  play(() => {
    names = ["BM"] + List.filled_by(16, i => "Level {3 + i / 8} station {10 + i % 8}")
    expect_legible_names(open_ring(names), names)
  })
}

test "a ring has room for the widest names, whether or not they have spaces" {
  set_time_limit(2m)
  play(() => {
    stem = each("W".repeat(23), "WWWW WWWW WWWW WWWW WWW", "W".repeat(10))
    names =
      List.filled_by(each(2, 7, 9, 10, 19, 20), i => "{stem}{"ABCDEFGHIJKLMNOPQRST"[i..i + 1]}")
    expect_legible_names(open_ring(names), names)
  })
}

test "the rings are drawn twelve at a time, and the network shades only a hundred loops" {
  set_time_limit(2m)
  play(() => {
    mine = open_mine(["BM", "A"])
    mine.ann_reports("BM", "A", 1200)
    for _ in 0..13 { mine.ann_reports("BM", "A", 1240) }

    (tab, titles) = (mine.ann.open_tab("/surveys/{mine.id}/loops"), css(".loop-card h3"))
    loop_names = List.filled_by(13, i => "Loop {i + 2}")
    expect tab.texts(titles) == loop_names[..12] and tab.count(css(".ring")) == 12
    tab.click("Draw more")
    expect tab.texts(titles) == loop_names and not tab.is_visible("Draw more")

    tab.close()
    for _ in 0..88 { mine.ann_reports("BM", "A", 1240) }
    overview = mine.ann.open_tab("/surveys/{mine.id}")
    expect overview.is_visible("101 of 101 loops fail")
    expect overview.count(css(".drawing .area")) == 100
  })
}

fn numbered_markers(count: Int) -> List<Text> { List.filled_by(count, i => "M{i + 1}") }

test "a ring of 30 readings numbers them all" {
  play(() => {
    numbers = open_ring(numbered_markers(30)).texts(css(".ring .reading text"))
    expect numbers.sorted() == List.filled_by(30, i => "{i + 1}").sorted()
  })
}

test "a ring of 31 readings numbers only the suspects that another failed loop shares" {
  play(() => {
    mine = mine_round(numbered_markers(31))
    tab = mine.ann.open_tab("/surveys/{mine.id}/loops")
    numbers = css("[aria-label='Loop 31'] .reading text")
    expect tab.count(numbers) == 0 and tab.is_visible("Shares no suspect with another failed loop")

    mine.ann_reports("M1", "M2", 50)
    wait(15s)
    expect tab.texts(numbers) == ["1"]
    expect tab.texts(css(".loop-card .reading-number")) == ["1", "1"]
    expect tab.texts(css(".loop-card .row")).all(words => words.starts_with("Shared suspects"))
  })
}
