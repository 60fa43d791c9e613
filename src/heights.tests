// Each marker's height and how far it can be trusted, on the screens and in the file.
import test_tabs { css }
import server/scenarios
import ../share/measures { Difference }
import ./main { play }
import ./testing/mines { Mine, both_ways, deciding, downloaded, open_mine }
import ./testing/screens { cells, open_marker }

with scenarios, test_tabs

test "each marker's height is shown in meters, and one that isn't connected has none" {
  play(() => {
    mine = open_mine(["BM", "A", "B", "C", "D", "E"])
    mine.ann_reports("BM", "A", 1205)
    mine.bo_reports("A", "BM", -1200)
    mine.ann_reports("B", "A", 101_300)
    mine.ann_reports("BM", "C", 40)
    mine.bo_reports("BM", "C", 46)
    mine.bo_reports("D", "E", 9)
    tab = mine.ann.open_tab("/surveys/{mine.id}/markers")
    expect tab.texts(css("hgroup p")) == ["BM is fixed at 100.000 m. A loop may be out by 5 mm."]
    expect cells(tab, 1) == ["BM", "A", "B", "C", "D", "E"]
    expect cells(tab, 2) == ["100.000", "101.205", "−0.095", "100.040", "—", "—"]
    expect cells(tab, 4)
      == ["Known", "Checked", "Unchecked", "In doubt", "Not connected", "Not connected"]
    expect tab.has_text(
      css("main"),
      "in doubt if any reading that it rests on is in a loop that fails",
    )
    expect cells(tab, 5) == ["4", "3", "1", "2", "1", "1"]

    // BM is 100,095 mm above the lowest marker, and the highest is 101,300 mm above that.
    for (row, percent) in [(1, 98), (2, 100), (3, 0)] {
      style = tab.attribute(css("tbody tr:nth-child({row}) .level-bar span"), "style") else ""
      expect style.contains("left: {percent}%")
    }

    expect not tab.is_visible("Add markers") and not tab.is_visible("Change A")
  })
}

test "a marker's height is traced from the known one" {
  play(() => {
    mine = open_mine()
    mine.ann_reports("A", "B", -40)
    mine.bo_reports("A", "BM", 1500)
    mine.bo_reports("BM", "C", 3)
    tab = mine.ann.open_tab("/surveys/{mine.id}/markers")
    tab.click(css(".row-link", text: "B"))
    expect tab.texts(css(".measured strong")) == ["98.460 m"]
    expect tab.texts(css(".legs a")) == ["BM → A", "A → B"]
    expect tab.texts(css(".legs .number")) == ["−1,500", "−40", "−1,540 mm"]
    expect tab.texts(css(".drawing .faded .name")) == ["C"]

    tab.back()
    tab.click(css(".row-link", text: "D"))
    expect tab.count(css(".measured")) == 0 and tab.has_text(css(".panel"), "It has no height")
  })
}

test "a marker's panel says how far its height can be trusted" {
  play(() => {
    mine = open_mine()
    for (from, to) in [("BM", "A"), ("BM", "A"), ("BM", "B"), ("B", "C"), ("B", "C"), ("A", "D")] {
      mine.ann_reports(from, to, 7)
    }

    mine.bo_reports("A", "D", 70)
    (name, badge, words) = each(
      ("A", "Checked", "Every reading that it rests on is in a loop that closes."),
      ("C", "Unchecked", "It rests on a reading that no loop checks."),
      ("D", "In doubt", "It rests on a suspect reading, so don't rely on it yet."),
    )
    tab = open_marker(mine.ann, mine, name)
    expect tab.texts(css(".panel-heading .badge")) == [badge] and tab.is_visible(words)
    expect tab.count(css(".panel > p a")) == 0
  })
}

test "a survey that's fixed below zero has its heights below zero, on the page and in the file" {
  play(() => {
    mine = open_mine(["BM", "A", "B"])
    mine.set_up(setup => { setup.known_height = -100.500 })
    mine.ann_reports("BM", "A", 1200)
    mine.bo_reports("B", "A", -99_305)
    tab = mine.ann.open_tab("/surveys/{mine.id}/markers")
    expect tab.texts(css("hgroup p")) == ["BM is fixed at −100.500 m. A loop may be out by 5 mm."]
    expect cells(tab, 2) == ["−100.500", "−99.300", "0.005"]
    expect downloaded(mine, "heights")[1..]
      == ["BM,-100.500,Known", "A,-99.300,Unchecked", "B,0.005,Unchecked"]
  })
}

// Ann reports BM → A once for each difference.
fn mine_with_repeats(differences: [Difference]) -> Mine {
  mine = open_mine(["BM", "A"])
  for difference in differences { mine.ann_reports("BM", "A", difference) }
  mine
}

// Opens a marker's panel, and follows its link to the loop.
fn expect_doubted(mine: Mine, name: Str, by_loop: Int) {
  tab = open_marker(mine.ann, mine, name)
  expect tab.texts(css(".panel-heading .badge")) == ["In doubt"]
  expect tab.is_visible(
    "It rests on a reading in a loop that fails, so don't rely on it yet. See loop {by_loop}."
  )
  tab.click("loop {by_loop}")
  expect tab.texts(css(".panel-heading .row > *")) == ["Loop {by_loop}", "Fails"]
}

test "a wrong reading that's entered twice leaves its height in doubt, until both are set aside" {
  play(() => {
    mine = mine_with_repeats([1200, 1200, 1290, 1290, 1290])
    expect downloaded(mine, "heights")[2] == "A,101.200,In doubt"
    tab = mine.ann.open_tab("/surveys/{mine.id}/readings")
    expect cells(tab, 6).reversed() == ["Checked", "Checked", "Suspect", "Suspect", "Suspect"]
    expect_doubted(mine, "A", by_loop: 3)

    for number in [1, 2] { mine.ann.send(deciding(mine, number, :set_aside)) }
    expect downloaded(mine, "heights")[2] == "A,101.290,Checked"
  })
}

test "a loop that's out by 1 mm too much leaves a height in doubt, until that's dealt with" {
  play(() => {
    mine = mine_with_repeats([1200, 1200, 1206])
    expect downloaded(mine, "heights")[2] == "A,101.200,In doubt"
    if each(true, false) {
      mine.set_up(setup => { setup.allowed_error = 6 })
    } else {
      mine.ann.send(deciding(mine, 3, :set_aside))
    }

    expect downloaded(mine, "heights")[2] == "A,101.200,Checked"
  })
}

test "each height that a failed loop contradicts is in doubt, wherever it's shown" {
  play(() => {
    mine = open_mine(["BM", "A", "B", "C", "D", "E"])
    for (from, to, difference) in both_ways { mine.ann_reports(from, to, difference) }

    expect downloaded(mine, "heights")[2..] == [
      "A,101.200,In doubt",
      "B,101.700,In doubt",
      "C,100.300,Checked",
      "D,101.740,In doubt",
      "E,100.310,Unchecked",
    ]

    tab = mine.ann.open_tab("/surveys/{mine.id}")
    expect tab.texts(css(".drawing .doubtful .name")).sorted() == ["A", "B", "D"]
    expect tab.texts(css(".suspects .reading-number")) == ["5", "6"]
    tab.click("Loops")
    expect cells(tab, 1)[..2] == ["Loop 5", "Loop 6"]
    expect cells(tab, 7) == ["Fails", "Fails", "Closes", "Closes", "Closes"]
    tab.click("Markers")
    expect cells(tab, 4) == ["Known", "In doubt", "In doubt", "Checked", "In doubt", "Unchecked"]
    expect_doubted(mine, "D", by_loop: 5)
  })
}
