import calls { ExportCall }
import tasks
import server/scenarios { TestClient }
import ./crews { crew_named, surveyor }
import ./main { play }
import ./people { id_of }
import ./readings { Mine, open_mine }
import ./surveys

with scenarios

// The call that an up-to-date page would make.
pub fn deciding(mine: Mine, number: Int, ruling: Ruling) -> ExportCall<()> {
  decision_count = mine.readings()[number - 1].decisions.size
  seen = Seen.of(Subject { number, decision_count })
  Server.decisions.decide(mine.id, seen, ruling, "Staff was misread")
}

// Ann's crew has one reading.
fn mine_with_reading() -> Mine {
  mine = open_mine()
  mine.ann_reports("BM", "A", 1200)
  mine
}

fn history(mine: Mine) -> List<Text> {
  mine.readings()[0].decisions.map(it => "{it.ruling.name} by {it.by}")
}

test "a crew sets aside its own reading, which stays on record, and puts it back" {
  play(() => {
    mine = mine_with_reading()
    surveyor(mine.chief, "al", "Day shift").send(deciding(mine, 1, :set_aside))
    expect mine.readings()[0].is_set_aside and mine.readings()[0].difference == 1200
    mine.ann.send(deciding(mine, 1, :put_back))
    expect not mine.readings()[0].is_set_aside
    expect history(mine) == ["set_aside by al", "put_back by ann"]
  })
}

test "only a chief sets aside another crew's reading, and only a chief overrules that" {
  play(() => {
    mine = mine_with_reading()
    expect mine.bo.send(deciding(mine, 1, :set_aside)) fails e
      and e.message == "Only a chief surveyor can set aside or put back another crew's reading."
    mine.chief.send(deciding(mine, 1, :set_aside))
    expect mine.ann.send(deciding(mine, 1, :put_back)) fails e
      and e.message == "A chief surveyor decided on this reading, so only a chief can change that."
    mine.chief.send(deciding(mine, 1, :put_back))
    expect history(mine) == ["set_aside by Chief surveyor", "put_back by Chief surveyor"]
  })
}

test "someone who moves to another crew has no say over the readings that they left" {
  play(() => {
    mine = mine_with_reading()
    night = crew_named(mine.chief, "Night shift")
    mine.chief.send(Server.crews.assign(id_of(mine.chief, "ann"), night))
    expect mine.ann.send(deciding(mine, 1, :set_aside)) fails e and e.kind is :forbidden
  })
}

test "each person is offered just the decisions that the server allows them" {
  play(() => {
    mine = mine_with_reading()
    is_set_aside = each(false, true)
    if is_set_aside {
      [mine.ann, mine.chief][each(0, 1)].send(deciding(mine, 1, :set_aside))
    }

    mine.chief.send(Server.surveys.set_closed(mine.id, each(false, true)))

    client = [mine.ann, mine.bo, mine.chief][each(0..3)]
    is_offered = client.send(Server.surveys.get(mine.id)).readings[0].refusal is none
    ruling: Ruling = if is_set_aside { :put_back } else { :set_aside }
    expect is_offered != (client.send(deciding(mine, 1, ruling)) fails _)
  })
}

test "a late decision doesn't undo newer ones" {
  play(() => {
    mine = mine_with_reading()
    late = deciding(mine, 1, :set_aside)
    mine.ann.send(deciding(mine, 1, :set_aside))
    mine.ann.send(deciding(mine, 1, :put_back))
    expect mine.chief.send(late) fails e and e.code == "changed_elsewhere"
    expect mine.chief.send(deciding(mine, 1, :put_back)) fails e
      and e.message == "That reading is not set aside."
    expect history(mine).size == 2
  })
}

test "if a chief and a crew set a reading aside at once, it's recorded once" {
  play(() => {
    simulate(only: [], () => {
      mine = mine_with_reading()
      (call, clients) = (deciding(mine, 1, :set_aside), [copy mine.ann, copy mine.chief])
      replies = tasks.map_index(2, i => clients[i].post_call(call))
      expect replies.count(reply => reply.status() == 200) == 1 and history(mine).size == 1
    })
  })
}
