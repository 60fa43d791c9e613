// What the Loops screen and a loop's panel say of each loop.
import test_tabs { css }
import server/scenarios
import ../share/measures { Difference }
import ./main { play }
import ./testing/mines { mine_with_two_loops, open_mine }
import ./testing/screens { cells }

with scenarios, test_tabs

test "each loop's row, ring and panel give its length and its allowance" {
  play(() => {
    mine = mine_with_two_loops()
    _ = mine.chief.send(mine.rating(none))
    mine.ann_reports("B", "A", -520)
    _ = mine.chief.send(mine.rating(12))

    tab = mine.bo.open_tab("/surveys/{mine.id}/loops")
    expect cells(tab, 1) == ["Loop 4", "Loop 5", "Loop 3"]
    expect cells(tab, 4) == ["200", "at least 450", "1,000"]
    expect cells(tab, 5) == ["+10", "−20", "+10"] and cells(tab, 6) == ["5", "8", "12"]
    expect tab.texts(css(".loop-card .extent"))
      == ["It's 200 m long, and is allowed 5 mm.", "It's at least 450 m long, and is allowed 8 mm."]

    for (number, words, distances) in [
      (3, "1,000 m long. It's within its allowance of 12 mm.", "450 m, 100 m, 450 m"),
      (5, "at least 450 m long. It's 12 mm beyond its allowance of 8 mm.", "no distance, 450 m"),
    ] {
      tab.visit("/surveys/{mine.id}/loops/{number}")
      expect tab.is_visible("Reading {number} closes this loop, which is {words}")
      expect tab.texts(css(".legs .distance")).join(", ") == distances
    }
  })
}

test "the table starts with the failed loops, and sorts by the names of the closing markers" {
  play(() => {
    mine = open_mine(["BM", "C", "B", "A"])
    readings: List<(Text, Text, Difference)> = [
      ("BM", "C", 300), ("BM", "B", 200), ("BM", "A", 100), ("C", "A", -200), ("A", "C", 200),
      ("B", "A", -140), ("A", "B", 100),
    ]
    for (from, to, difference) in readings { mine.ann_reports(from, to, difference) }

    tab = mine.ann.open_tab("/surveys/{mine.id}/loops")
    expect cells(tab, 1) == ["Loop 6", "Loop 4", "Loop 5", "Loop 7"]
    tab.click("Closed by")
    expect cells(tab, 1) == ["Loop 7", "Loop 5", "Loop 6", "Loop 4"]
    expect cells(tab, 2) == ["A → B", "A → C", "B → A", "C → A"]
  })
}
