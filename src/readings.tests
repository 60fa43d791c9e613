import calls { Seen }
import tasks
import server/scenarios { kill, start }
import ./main { play }
import ./people
import ./surveys
import ./testing/accounts { as_seen, crew_named, joined }
import ./testing/mines { locking, marker, open_mine, rated_mine }

with scenarios

test "readings are numbered in order, and a chief can enter one for a crew" {
  play(() => {
    mine = open_mine()
    mine.ann_reports("BM", "A", 1200)
    mine.bo_reports("C", "A", -35)
    _ = mine.chief.send(Server.readings.report(mine.id, mine.form("Night shift", "B", "C", 0)))
    expect mine.record() == [
      "1: 0>1 1200, Day shift, ann",
      "2: 3>1 -35, Night shift, bo",
      "3: 2>3 0, Night shift, Chief surveyor",
    ]
  })
}

test "a surveyor reports only for the crew that they're in now, and old readings stay behind" {
  play(() => {
    mine = open_mine()
    mine.ann_reports("BM", "A", 1200)
    mine.chief.send(
      Server.crews.assign(as_seen(mine.chief, "ann"), crew_named(mine.chief, "Night shift"))
    )
    expect mine.ann_reports("A", "B", 5) fails e
      and e.message == "You aren't in that crew, so you can't report for it."
    expect mine.record() == ["1: 0>1 1200, Day shift, ann"]
  })
}

test "a chief who is in a crew is offered that first, and a disbanded crew gets no readings" {
  play(() => {
    mine = open_mine()
    stale = mine.form("Shaft crew", "BM", "A", 7)
    mine.chief.send(Server.crews.disband(stale.crew_id))
    mine.chief.send(Server.people.set_role(as_seen(mine.chief, "bo"), :chief))
    expect mine.bo.send(Server.readings.crews_to_report_for()).map(it => it.name)
      == ["Night shift", "Day shift"]
    expect mine.bo.send(Server.readings.report(mine.id, stale)) fails e
      and e.message == "Shaft crew has been disbanded."
  })
}

test "someone who is in no crew can't report or read" {
  play(() => {
    (mine, stranger) = (open_mine(), joined("mal"))
    reporting = Server.readings.report(mine.id, mine.form("Day shift", "BM", "A", 1))
    expect stranger.send(reporting) fails e and e.kind is :forbidden
    expect stranger.send(Server.surveys.get(mine.id)) fails e and e.kind is :forbidden
  })
}

test "a reading needs two different markers that are still listed, in a survey that isn't locked" {
  play(() => {
    mine = open_mine()
    expect mine.ann_reports("A", "A", 0) fails e and e.message == "Choose two different markers."

    stale = each(mine.form("Day shift", "A", "D", 7), mine.form("Day shift", "D", "A", 7))
    mine.chief.send(Server.markers.remove(mine.id, Seen.of(marker(mine.chief, mine.id, "D"))))
    expect mine.ann.send(Server.readings.report(mine.id, stale)) fails e
      and e.message.contains("It may have been removed.")

    mine.chief.send(locking(mine.chief, mine.id))
    expect mine.ann_reports("A", "B", 7) fails e and e.message.contains("North ramp is locked.")
    expect mine.record().is_empty()
  })
}

test "a reading needs a distance just while its survey has a rate" {
  play(() => {
    mine = rated_mine()
    reporting = Server.readings.report(mine.id, mine.form("Day shift", "BM", "A", 7))
    expect [mine.ann, mine.chief][each(0, 1)].send(reporting) fails e
      and e.message == "This survey has a rate, so enter the distance."
    mine.ann_reports("BM", "A", 7, distance: 10_000)

    _ = mine.chief.send(mine.rating(none))
    expect mine.ann.send(reporting) == 2
    mine.ann_reports("BM", "A", 7, distance: 10_000)
    loops = mine.ann.send(Server.surveys.get(mine.id)).sheet().findings().loops
    expect loops.map(it => it.allowance) == [3, 3]
  })
}

test "two crews that report at once get a number each" {
  play(() => {
    mine = open_mine()
    forms = [mine.form("Day shift", "A", "B", 1), mine.form("Night shift", "A", "B", 2)]
    clients = [copy mine.ann, copy mine.bo]
    simulate(only: [], () => {
      numbers = tasks.map_index(4, i => {
        clients[i % 2].send(Server.readings.report(mine.id, forms[i % 2]))
      })

      expect numbers.sorted() == [1, 2, 3, 4]
      saved = mine.readings()
      for i, number in numbers {
        expect saved[number - 1].difference == forms[i % 2].difference
      }
    })
  })
}

test "a reading is saved once, even if the server crashes and it's sent again" {
  play(() => {
    mine = open_mine()
    reporting = Server.readings.report(mine.id, mine.form("Day shift", "BM", "A", 1200))
    same_call = mine.ann.with_header("idempotency-key", "first-reading")
    _ = simulate(() => same_call.post_call(reporting))
    expect same_call.send(reporting) == 1
    kill()
    start([])
    expect same_call.send(reporting) == 1
    expect mine.record() == ["1: 0>1 1200, Day shift, ann"]
  })
}
