import calls { ExportCall }
import tasks
import server/scenarios { kill, start }
import ./decisions { deciding }
import ./downloads { downloaded }
import ./main { play }
import ./people { as_seen }
import ./readings { Mine, rated_mine }
import ./surveys { locking }

with scenarios

// The call that an up-to-date page would make.
pub fn correcting(
  mine: Mine,
  number: Int,
  distance: Distance,
  reason: Reason = "Extra zero",
) -> ExportCall<()> {
  correction_count = mine.readings().get(number - 1)?.corrections.size else 0
  Server.distances.correct(mine.id, Seen.of(Subject { number, correction_count }), distance, reason)
}

// Ann's second reading should have been 100 m. Bo is a second chief.
fn mine_with_extra_zero() -> Mine {
  mine = rated_mine()
  mine.ann_reports("BM", "A", 1200, distance: 100)
  mine.ann_reports("A", "BM", -1210, distance: 1000)
  mine.chief.send(Server.people.set_role(as_seen(mine.chief, "bo"), :chief))
  mine
}

fn only_loop(mine: Mine) -> (Int, Bool) {
  found = copy mine.ann.send(Server.surveys.get(mine.id)).sheet().findings().loops[0]
  (found.allowance, found.passes)
}

fn history(mine: Mine) -> List<Text> {
  mine.readings()[1].corrections.map(it => "{it.distance} by {it.by}: {it.reason}")
}

test "only a chief corrects a distance, the latest counts, and each stays on record" {
  play(() => {
    mine = mine_with_extra_zero()
    expect mine.ann.send(correcting(mine, 2, 100)) fails e
      and e.message == "Only a chief surveyor can change a reading's distance."
    expect only_loop(mine) == (12, true)

    mine.chief.send(correcting(mine, 2, 100))
    expect only_loop(mine) == (5, false) and downloaded(mine, "readings")[2].ends_with(",100")
    mine.bo.send(correcting(mine, 2, 1000, "It did go round"))
    kill()
    start([])
    expect only_loop(mine) == (12, true) and mine.readings()[1].reported_distance == 1000
    expect history(mine) == ["100 by Chief surveyor: Extra zero", "1000 by bo: It did go round"]
  })
}

test "a correction that changes nothing, or is of no reading, is refused" {
  play(() => {
    mine = mine_with_extra_zero()
    expect mine.chief.send(correcting(mine, 2, 1000)) fails e
      and e.message == "That's already its distance."
    mine.chief.send(correcting(mine, 2, 100))
    expect mine.chief.send(correcting(mine, 2, 100)) fails e
      and e.message == "That's already its distance."
    expect mine.chief.send(correcting(mine, 3, 100)) fails e and e.kind is :not_found
    expect history(mine).size == 1
  })
}

test "a late correction is refused, even if the one before it has been undone" {
  play(() => {
    mine = mine_with_extra_zero()
    late = correcting(mine, 2, 110)
    mine.chief.send(correcting(mine, 2, 100))
    if each(false, true) { mine.chief.send(correcting(mine, 2, 1000)) }
    expect mine.bo.send(late) fails e and e.code == "changed_elsewhere"
  })
}

test "if two chiefs correct a distance at once, only one of them does" {
  play(() => {
    mine = mine_with_extra_zero()
    (corrections, clients) =
      ([correcting(mine, 2, 100), correcting(mine, 2, 101)], [copy mine.chief, copy mine.bo])
    simulate(only: [], () => {
      saved = tasks.map_index(2, i => clients[i].post_call(corrections[i]).status() == 200)
      expect saved[0] != saved[1] and history(mine).size == 1
      expect mine.readings()[1].distance == if saved[0] { 100 } else { 101 }
    })
  })
}

test "corrections and decisions don't count against each other" {
  play(() => {
    mine = mine_with_extra_zero()
    for i in 0..6 {
      deciding_now = deciding(mine, 2, if i % 2 == 0 { :set_aside } else { :put_back })
      mine.chief.send(correcting(mine, 2, if i % 2 == 0 { 1 } else { 10_000 }))
      correcting_now = correcting(mine, 2, 100)
      expect mine.ann.send(deciding_now) succeeds and mine.chief.send(correcting_now) succeeds
    }
  })
}

test "a locked survey keeps its rate, its distances and the name of whoever corrected one" {
  play(() => {
    mine = mine_with_extra_zero()
    mine.bo.send(correcting(mine, 2, 100))
    mine.chief.send(locking(mine.chief, mine.id))
    locked = mine.ann.send(Server.surveys.get(mine.id))
    expect mine.bo.send(correcting(mine, 2, 110)) fails e and e.message.contains("is locked.")
    expect mine.bo.send(mine.rating(each(some(23), none))) fails e
      and e.message.contains("is locked.")
    mine.rename("bo", "Bo Lund")
    expect mine.ann.send(Server.surveys.get(mine.id)) == locked

    mine.chief.send(Server.surveys.unlock(mine.id))
    expect history(mine) == ["100 by Bo Lund: Extra zero"]
  })
}
