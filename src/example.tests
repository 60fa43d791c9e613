import test_tabs { css }
import server/scenarios
import ../share/survey { Totals }
import ./crews
import ./main { play }
import ./surveys
import ./testing/accounts { signed_in, surveyor }
import ./testing/screens { cells }

test "the example has one blunder, which both of its failed loops share" with scenarios {
  play(() => {
    chief = signed_in("chief")
    id = chief.send(Server.example.load())
    found = chief.send(Server.surveys.get(id)).sheet().findings()
    expect found.loops.map(it => (it.number(), it.misclosure))
      == [(7, -3), (13, -88), (14, 2), (15, -88), (17, -2)]
    expect found.loops.map(it => (it.length, it.allowance, it.passes))
      == [(741, 10, true), (854, 11, false), (120, 8, true), (389, 8, false), (570, 9, true)]
    expect found.loops.all(it => it.missing_distances == 0)
    expect found.suspects().map(reading => reading + 1) == [8, 12, 13, 15]
    expect chief.send(Server.crews.list()).is_empty()

    ann = surveyor(chief, "ann", "Day shift")
    expect ann.send(Server.example.load()) fails e and e.kind is :forbidden
    expect ann.send(Server.surveys.list()).map(it => it.totals) == [
      Totals {
        markers: 17,
        heights: 14,
        readings: 19,
        checked: 13,
        unchecked: 2,
        set_aside: 0,
        loops: 5,
        failed_loops: 2,
        suspects: 4,
      },
    ]
  })
}

// ## Through the page

test "the overview draws the failed loops, and highlights the suspects" with scenarios, test_tabs {
  play(() => {
    tab = signed_in("chief").open_tab("/")
    tab.click("Load the example")
    expect tab.texts(css(".verdict h2")) == ["2 of 5 loops fail"]
    expect tab.texts(css(".figures dd")) == ["14 of 17", "19", "2", "0"]
    expect tab.texts(css(".suspects a")) == [
      "Ramp 2 → Ramp 3",
      "2 Cross → Shaft 2",
      "Shaft 1 → Shaft 2",
      "1 East → 2 East",
    ]
    expect tab.texts(css(".suspects .reading-number")) == ["8", "12", "13", "15"]
    expect tab.texts(css(".suspects .badge")) == ["2 loops", "1 loop", "1 loop", "1 loop"]

    expect tab.count(css(".drawing .area.failed")) == 2
    expect tab.texts(css(".drawing .suspect text")) == ["8", "12", "13", "15"]
    expect tab.texts(css(".drawing .shared text")) == ["8"]
    expect tab.texts(css(".drawing .reading.unchecked text")) == ["18", "19"]
    expect tab.texts(css(".drawing .known text")) == ["Portal", "412.350"]
    expect tab.texts(css(".drawing .height"))[..5]
      == ["412.350", "413.086", "405.120", "396.845", "388.500"]
    expect tab.texts(css(".drawing .no_height .name")) == ["North 1", "North 2"]
    expect tab.is_visible("No readings yet: North 3")
  })
}

test "each failed loop is drawn as a ring, and can be followed leg by leg"
    with scenarios, test_tabs {
  play(() => {
    tab = signed_in("chief").open_tab("/")
    tab.click("Load the example")
    tab.click("Loops")
    expect cells(tab, 1) == ["Loop 13", "Loop 15", "Loop 7", "Loop 14", "Loop 17"]
    expect cells(tab, 3) == ["9", "5", "7", "2", "4"]
    expect cells(tab, 5) == ["−88", "−88", "−3", "+2", "−2"]
    expect cells(tab, 7) == ["Fails", "Fails", "Closes", "Closes", "Closes"]
    expect tab.texts(css(".loop-card .reading-number")) == ["8", "8"]

    rises: List<Text> = ["−16,795", "−117", "+8,422", "+8,345", "+57"]
    expect tab.texts(css("[aria-label='Loop 15'] .rise")) == rises
    expect tab.texts(css("[aria-label='Loop 15'] .name"))
      == ["1 East", "2 East", "Ramp 4", "Ramp 3", "Ramp 2"]
    expect tab.texts(css("[aria-label='Loop 15'] .suspect text")) == ["15", "8"]

    tab.click(css(".row-link", text: "Loop 15"))
    expect tab.texts(css(".legs .number")) == rises + ["−88 mm"]
    expect tab.texts(css(".legs small")).map(it => it.contains("backward"))
      == [false, true, true, true, false]
    expect tab.has_text(css(".panel"), "80 mm beyond its allowance of 8 mm.")
    expect tab.texts(css(".drawing :not(.faded) > .reading text")) == ["3", "9", "10", "8", "15"]
    expect tab.count(css(".drawing .area")) == 1
  })
}
