import test_tabs { css }
import server/scenarios
import ../share/survey { Totals }
import ./account { signed_in }
import ./crews { surveyor }
import ./main { play }
import ./surveys

test "the example has one blunder, which both of its failed loops share" with scenarios {
  play(() => {
    chief = signed_in("chief")
    id = chief.send(Server.example.load())
    found = chief.send(Server.surveys.get(id)).sheet().findings()
    expect found.loops.map(it => (it.closing + 1, it.misclosure))
      == [(7, -3), (13, -88), (14, 2), (15, -88), (17, -2)]
    expect found.suspects().map(reading => reading + 1) == [8, 12, 13, 15]
    expect chief.send(Server.crews.list()).is_empty()

    ann = surveyor(chief, "ann", "Day shift")
    expect ann.send(Server.example.load()) fails e and e.kind is :forbidden
    expect ann.send(Server.surveys.list()).map(it => it.totals) == [
      Totals {
        markers: 17,
        heights: 14,
        readings: 19,
        set_aside: 0,
        loops: 5,
        failed_loops: 2,
        suspects: 4,
      },
    ]
  })
}

// ## Through the page

test "the overview draws the failed loops, and highlights the suspects" with scenarios, test_tabs {
  play(() => {
    tab = signed_in("chief").open_tab("/")
    tab.click("Load the example")
    expect tab.texts(css(".verdict h2")) == ["2 of 5 loops fail"]
    expect tab.texts(css(".figures dd")) == ["14 of 17", "19", "2", "0"]
    expect tab.texts(css(".suspects strong")) == [
      "#8 Ramp 2 → Ramp 3",
      "#12 2 Cross → Shaft 2",
      "#13 Shaft 1 → Shaft 2",
      "#15 1 East → 2 East",
    ]
    expect tab.texts(css(".suspects .badge")) == ["2 loops", "1 loop", "1 loop", "1 loop"]

    expect tab.count(css(".drawing .failed-loop")) == 2
    expect tab.texts(css(".drawing .suspect text")) == ["8", "12", "13", "15"]
    expect tab.texts(css(".drawing .shared text")) == ["8"]
    expect tab.texts(css(".drawing .reading.unchecked text")) == ["18", "19"]
    expect tab.texts(css(".drawing .known text")) == ["Portal", "412.350"]
    expect tab.texts(css(".drawing .height"))[..5]
      == ["412.350", "413.086", "405.120", "396.845", "388.500"]
    expect tab.texts(css(".drawing .no_height .name")) == ["North 1", "North 2"]
    expect tab.is_visible("No readings yet: North 3")
  })
}
