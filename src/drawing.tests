// The network's drawing, as Chromium lays it out.
import random
import test_tabs { BoundingBox, BrowserTab, css }
import server/scenarios
import ./main { play }
import ./testing/mines { Mine, open_mine }

with scenarios, test_tabs

fn number_of(reading: Int) -> Text { css(".drawing .reading text", text: "{reading}") }

// The drawing is only turned upright for a phone as it loads.
fn open_overview(mine: Mine, width: Int) -> BrowserTab {
  tab = mine.ann.open_tab("/surveys/{mine.id}")
  tab.resize(width, 800)
  tab.reload()
  tab
}

// A number or a marker's tag.
data Label { text: Text, box: BoundingBox }

// In the order that they're painted, so the last is on top.
fn labels(tab: BrowserTab) -> List<Label> {
  texts = tab.texts(css(".drawing .reading text, .drawing .name"))
  boxes = tab.bounding_boxes(css(".drawing rect"))
  List.filled_by(texts.size, i => Label { text: texts[i], box: boxes[i] })
}

fn is_uncovered(tab: BrowserTab, reading: Int) -> Bool {
  painted = labels(tab)
  at = painted.find_where(it => it.text == "{reading}") else return false
  not painted[at + 1..].any(it => it.box.overlaps(painted[at].box))
}

fn expect_click_opens(tab: BrowserTab, mine: Mine, reading: Int) {
  tab.click(number_of(reading))
  expect tab.address() == "/surveys/{mine.id}/readings/{reading}"
}

test "four markers with every pair measured show all six numbers, on a phone too" {
  set_time_limit(2m)
  play(() => {
    mine = open_mine(["BM", "A", "B", "C"])
    mine.ann_reports("BM", "A", 1240)
    mine.ann_reports("A", "B", 500)
    mine.ann_reports("B", "C", 300)
    mine.ann_reports("C", "BM", -2000)
    mine.ann_reports("BM", "B", 1700)
    mine.ann_reports("A", "C", 800)

    tab = open_overview(mine, width: each(1280, 390, 320))
    expect tab.texts(css(".drawing .suspect text")) == ["1", "4", "5"]
    painted = labels(tab)
    expect painted.size == 10
    for i, label in painted {
      expect not painted[..i].any(it => it.box.overlaps(label.box))
    }

    for reading in 1..=6 { expect_click_opens(tab, mine, reading) }
  })
}

test "among 30 repeats, the suspect's number and the open reading's can be read in full" {
  set_time_limit(2m)
  play(() => {
    mine = open_mine(["BM", "A"])
    for number in 1..=30 {
      mine.ann_reports("BM", "A", if number == 15 { 1240 } else { 1200 })
    }

    tab = open_overview(mine, width: each(1280, 390))
    expect tab.texts(css(".drawing .suspect text")) == ["15"] and is_uncovered(tab, 15)
    expect_click_opens(tab, mine, 15)
    tab.visit("/surveys/{mine.id}/readings/7")
    expect is_uncovered(tab, 7)
  })
}

// Each label may only lie on those of its own rank or a lower one.
fn expect_in_order(tab: BrowserTab, suspects: [Text], opened: Int?) {
  painted = labels(tab)
  ranks = painted.map(it => {
    if opened is not none and it.text.to_int() == opened { 2 } else { Int(suspects.has(it.text)) }
  })

  for i, label in painted {
    for under in 0..i {
      expect ranks[under] <= ranks[i] or not painted[under].box.overlaps(label.box)
    }
  }
}

// Chromium takes seconds over each crowd, so there are only a few.
test "in any crowd, suspects' numbers are on top, and the open reading's is over those" {
  set_time_limit(5m)
  play(() => {
    var rng = random.new(each(0..6))
    names: List<Text> = ["BM", "A", "B", "C", "D", "E"]
    (mine, count) = (open_mine(names), 20 + rng.below(21))
    for _ in 0..count {
      from = rng.below(6)
      mine.ann_reports(names[from], names[(from + 1 + rng.below(5)) % 6], [0, 0, 40][rng.below(3)])
    }

    tab = mine.ann.open_tab("/surveys/{mine.id}")
    suspects = tab.texts(css(".suspects .reading-number"))
    expect_in_order(tab, suspects, opened: none)

    opened = 1 + rng.below(count)
    tab.visit("/surveys/{mine.id}/readings/{opened}")
    expect_in_order(tab, suspects, opened)

    // No line takes a click from a number.
    for reading in [1, opened, count] {
      tab.visit("/surveys/{mine.id}")
      if is_uncovered(tab, reading) { expect_click_opens(tab, mine, reading) }
    }
  })
}
