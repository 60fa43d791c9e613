// Which way the arrow between two markers points, as Chromium lays it out.
import random
import test_tabs { BoundingBox, BrowserTab, css }
import unicode
import server/scenarios
import ./main { play }
import ./surveys
import ./testing/mines { marker, open_mine }

with scenarios, test_tabs

// It's to the left on the same line, or on a line above.
fn comes_before(one: BoundingBox, other: BoundingBox) -> Bool {
  if other.y + other.height <= one.y + 2.0 { return false }
  one.y + one.height <= other.y + 2.0 or one.x + one.width <= other.x
}

// `within` has to hold one arrow, which is then drawn pointing away from `from` and toward `to`.
fn expect_arrow(tab: BrowserTab, within: Str, from: Str, to: Str) {
  names = css("{within} .marker-name")
  expect tab.texts(names) == [from, to] and tab.texts(css("{within} .arrow")) == ["→"]
  (ends, arrow) = (tab.bounding_boxes(names), tab.bounding_box(css("{within} .arrow")))
  expect comes_before(ends[0], arrow) and comes_before(arrow, ends[1])
}

test "the arrow between right-to-left names points from start to end, on every screen" {
  set_time_limit(2m)
  play(() => {
    (north, south) = each(("צפון", "דרום"), ("צפון", "12"), ("محطة شمال", "محطة جنوب"))
    mine = open_mine(["BM", north, south])
    mine.ann_reports("BM", north, 1200)
    mine.ann_reports(north, south, 500)
    mine.ann_reports("BM", south, 1740)

    tab = mine.ann.open_tab("/surveys/{mine.id}/readings/2")
    expect_arrow(tab, ".measured", north, south)
    tab.visit("/surveys/{mine.id}")
    expect_arrow(tab, ".suspects li:nth-child(2)", north, south)
    tab.visit("/surveys/{mine.id}/loops/3")
    expect_arrow(tab, ".legs li:nth-child(2)", south, north)
    expect tab.texts(css(".legs li:nth-child(2) .number")) == ["−500"]
    tab.visit("/surveys/{mine.id}/markers/{marker(mine.ann, mine.id, south).id}")
    expect_arrow(tab, ".legs li:nth-child(2)", north, south)
    tab.visit("/surveys/{mine.id}/markers/{marker(mine.ann, mine.id, north).id}")
    tab.click("Set aside its readings")
    expect_arrow(tab, ".listed li:nth-child(2)", north, south)

    mine.ann_reports(south, north, -500)
    tab.visit("/surveys/{mine.id}/loops")
    expect_arrow(tab, "tbody tr:nth-child(2)", south, north)
  })
}

test "a hidden mark in a name doesn't turn the report form's sentence round" {
  play(() => {
    (north, south) = ("צפון", "\u{202b}דרום")
    mine = open_mine(["BM", north, south])
    mine.ann_reports(north, south, 500)
    tab = mine.ann.open_tab("/surveys/{mine.id}/readings/1")
    tab.click("Measure again")
    tab.type("Difference (mm)", "500")
    expect tab.is_visible("{south} is 0.500 m above {north}.")
    ends = tab.bounding_boxes(css("dialog .marker-name"))
    expect comes_before(ends[0], ends[1])
  })
}

// Letters of each direction, what has none, and the hidden marks that begin or end one.
const name_parts: List<Text> = [
  "Ramp", "צפון", "شمال", "12", "١٢", "(", "→", "WWWWW", " ", "\u{200f}", "\u{202b}", "\u{202c}",
  "\u{202e}", "\u{2067}", "\u{2069}", "\u{2029}",
]

// Chromium takes seconds over each survey, so there are only a few, with many names in each.
test "the arrow points from start to end whatever is in the names, on a phone too" {
  set_time_limit(2m)
  play(() => {
    var rng = random.new(each(0..3)), names = List<Text>()
    for i in 0..60 {
      var parts = List<Text>()
      for _ in 0..=rng.below(4) { parts.push(name_parts[rng.below(name_parts.size)]) }
      parts.insert(rng.below(parts.size + 1), "{10 + i}")
      names.push(parts.join(""))
    }

    mine = open_mine(names.map(unicode.trim))
    listed = mine.ann.send(Server.surveys.get(mine.id)).markers
    for i in 0..60 {
      mine.ann_reports(listed[i].name, listed[(i + 1) % 60].name, 7)
    }

    tab = mine.ann.open_tab("/surveys/{mine.id}/loops/60")
    for width in [1280, 320] {
      tab.resize(width, 800)
      ends = tab.bounding_boxes(css(".legs .marker-name"))
      arrows = tab.bounding_boxes(css(".legs .arrow"))
      expect arrows.size == 60 and not tab.overflows_horizontally(css(".legs"))
      for i, arrow in arrows {
        expect comes_before(ends[2 * i], arrow) and comes_before(arrow, ends[2 * i + 1])
      }
    }
  })
}
