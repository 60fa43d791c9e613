import server/scenarios
import ../share/survey { Totals }
import ./account { signed_in }
import ./crews { surveyor }
import ./main { play }
import ./surveys

test "the example has one blunder, which both of its failed loops share" with scenarios {
  play(() => {
    chief = signed_in("chief")
    id = chief.send(Server.example.load())
    found = chief.send(Server.surveys.get(id)).sheet().findings()
    expect found.loops.map(it => (it.closing + 1, it.misclosure))
      == [(7, -3), (13, -88), (14, 2), (15, -88), (17, -2)]
    expect found.suspects().map(reading => reading + 1) == [8, 12, 13, 15]
    expect chief.send(Server.crews.list()).is_empty()

    ann = surveyor(chief, "ann", "Day shift")
    expect ann.send(Server.example.load()) fails e and e.kind is :forbidden
    expect ann.send(Server.surveys.list()).map(it => it.totals) == [
      Totals {
        markers: 17,
        heights: 14,
        readings: 19,
        set_aside: 0,
        loops: 5,
        failed_loops: 2,
        suspects: 4,
      },
    ]
  })
}
