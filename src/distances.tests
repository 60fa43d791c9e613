import tasks
import test_tabs { BrowserTab, css }
import server/scenarios { kill, start, wait }
import ./main { play }
import ./people
import ./surveys
import ./testing/accounts { as_seen }
import ./testing/mines { Mine, correcting, deciding, downloaded, locking, open_mine, rated_mine }
import ./testing/screens { open_distance_form }

with scenarios

// Ann's second reading should have been 100 m. Bo is a second chief.
fn mine_with_extra_zero() -> Mine {
  mine = rated_mine()
  mine.ann_reports("BM", "A", 1200, distance: 100)
  mine.ann_reports("A", "BM", -1210, distance: 1000)
  mine.chief.send(Server.people.set_role(as_seen(mine.chief, "bo"), :chief))
  mine
}

fn only_loop(mine: Mine) -> (Int, Bool) {
  circuit = copy mine.ann.send(Server.surveys.get(mine.id)).sheet().findings().loops[0]
  (circuit.allowance, circuit.passes)
}

fn corrections_made(mine: Mine) -> List<Text> {
  mine.readings()[1].corrections.map(it => "{it.distance} by {it.by}: {it.reason}")
}

test "only a chief corrects a distance, the latest counts, and each stays on record" {
  play(() => {
    mine = mine_with_extra_zero()
    expect mine.ann.send(correcting(mine, 2, 100)) fails e
      and e.message == "Only a chief surveyor can change a reading's distance."
    expect only_loop(mine) == (12, true)

    mine.chief.send(correcting(mine, 2, 100))
    expect only_loop(mine) == (5, false) and downloaded(mine, "readings")[2].ends_with(",100")
    mine.bo.send(correcting(mine, 2, 1000, "It did go round"))
    kill()
    start([])
    expect only_loop(mine) == (12, true) and mine.readings()[1].reported_distance == 1000
    expect corrections_made(mine)
      == ["100 by Chief surveyor: Extra zero", "1000 by bo: It did go round"]
  })
}

test "a correction that changes nothing, or is of no reading, is refused" {
  play(() => {
    mine = mine_with_extra_zero()
    expect mine.chief.send(correcting(mine, 2, 1000)) fails e
      and e.message == "That's already its distance."
    mine.chief.send(correcting(mine, 2, 100))
    expect mine.chief.send(correcting(mine, 2, 100)) fails e
      and e.message == "That's already its distance."
    expect mine.chief.send(correcting(mine, 3, 100)) fails e and e.kind is :not_found
    expect corrections_made(mine).size == 1
  })
}

test "a late correction is refused, even if the one before it has been undone" {
  play(() => {
    mine = mine_with_extra_zero()
    late = correcting(mine, 2, 110)
    mine.chief.send(correcting(mine, 2, 100))
    if each(false, true) { mine.chief.send(correcting(mine, 2, 1000)) }
    expect mine.bo.send(late) fails e and e.code == "changed_elsewhere"
  })
}

test "if two chiefs correct a distance at once, only one of them does" {
  play(() => {
    mine = mine_with_extra_zero()
    (corrections, clients) =
      ([correcting(mine, 2, 100), correcting(mine, 2, 101)], [copy mine.chief, copy mine.bo])
    simulate(only: [], () => {
      saved = tasks.map_index(2, i => clients[i].post_call(corrections[i]).status() == 200)
      expect saved[0] != saved[1] and corrections_made(mine).size == 1
      expect mine.readings()[1].distance == if saved[0] { 100 } else { 101 }
    })
  })
}

test "corrections and decisions don't count against each other" {
  play(() => {
    mine = mine_with_extra_zero()
    for i in 0..6 {
      deciding_now = deciding(mine, 2, if i % 2 == 0 { :set_aside } else { :put_back })
      mine.chief.send(correcting(mine, 2, if i % 2 == 0 { 1 } else { 10_000 }))
      correcting_now = correcting(mine, 2, 100)
      expect mine.ann.send(deciding_now) succeeds and mine.chief.send(correcting_now) succeeds
    }
  })
}

test "a locked survey keeps its rate, its distances and the name of whoever corrected one" {
  play(() => {
    mine = mine_with_extra_zero()
    mine.bo.send(correcting(mine, 2, 100))
    mine.chief.send(locking(mine.chief, mine.id))
    locked = mine.ann.send(Server.surveys.get(mine.id))
    expect mine.bo.send(correcting(mine, 2, 110)) fails e and e.message.contains("is locked.")
    expect mine.bo.send(mine.rating(each(some(23), none))) fails e
      and e.message.contains("is locked.")
    mine.rename("bo", "Bo Lund")
    expect mine.ann.send(Server.surveys.get(mine.id)) == locked

    mine.chief.send(Server.surveys.unlock(mine.id))
    expect corrections_made(mine) == ["100 by Bo Lund: Extra zero"]
  })
}

// ## Through the page

fn send_distance(tab: BrowserTab, distance: Str, reason: Str) {
  tab.type("Distance (m)", distance)
  tab.type("Reason", reason)
  tab.click("Save distance")
}

test "a chief corrects a distance with a reason, and the record has all that happened in order"
    with test_tabs {
  play(() => {
    mine = mine_with_extra_zero()
    mine.ann.send(deciding(mine, 2, :set_aside, reason: "Too far"))
    wait(1h)
    tab = open_distance_form(mine.chief, mine, 2)
    send_distance(tab, "100", each("", " "))
    expect tab.count(css(".field-error")) == 1 and corrections_made(mine).is_empty()
    send_distance(tab, "100", "Extra zero")
    wait(1h)
    mine.ann.send(deciding(mine, 2, :put_back, reason: "Mended"))
    wait(15s)

    expect tab.is_visible("It was run over 100 m.")
      and tab.texts(css(".its-loops .badge")) == ["Fails"]
    expect tab.texts(css(".record strong"))
      == ["Reported for Day shift, over 1,000 m", "Set aside", "Distance set to 100 m", "Put back"]
    expect tab.texts(css(".record q")) == ["Too far", "Extra zero", "Mended"]
    signed = tab.texts(css(".record small"))
    expect signed.map(it => Text(it.cut(',').0)) == ["ann", "ann", "Chief surveyor", "ann"]
    expect signed[2].contains("2027") and signed[2].contains("10:00")
  })
}

test "a correction is whole meters from 1 to 10,000" with test_tabs {
  play(() => {
    mine = mine_with_extra_zero()
    tab = open_distance_form(mine.chief, mine, 2)
    for typed in ["0", "-5", "12.5", "10,001", "1,000"] {
      send_distance(tab, typed, "Taped again")
      expect tab.count(css(".field-error")) == 1 and corrections_made(mine).is_empty()
    }

    (typed, meters) = each(("1", 1), ("10,000", 10_000))
    send_distance(tab, typed, "Taped again")
    expect mine.readings()[1].distance == meters
  })
}

test "a chief whose form was opened before another's correction is stopped, and shown that"
    with test_tabs {
  play(() => {
    mine = mine_with_extra_zero()
    tab = open_distance_form(mine.bo, mine, 2)
    expect tab.is_visible("It has 1,000 m on record now.")
    mine.chief.send(correcting(mine, 2, 100))
    wait(each(0s, 15s))
    send_distance(tab, "110", "Taped again")
    expect tab.has_text(css("dialog"), "changed") and corrections_made(mine).size == 1

    wait(1s)
    expect tab.is_visible("It has 100 m on record now.")
    tab.click("Save distance")
    expect corrections_made(mine)[1] == "110 by bo: Taped again"
  })
}

test "only a chief is offered a distance to give, and only while the survey isn't locked"
    with test_tabs {
  play(() => {
    mine = open_mine()
    mine.ann_reports("BM", "A", 1200)
    address = "/surveys/{mine.id}/readings/1"
    expect not mine.ann.open_tab(address).is_visible("Give distance")
    tab = mine.chief.open_tab(address)
    tab.click("Give distance")
    send_distance(tab, "250", "From the field book")
    expect tab.texts(css(".record strong")) == ["Reported for Day shift", "Distance set to 250 m"]

    mine.chief.send(locking(mine.chief, mine.id))
    wait(15s)
    expect tab.texts(css(".panel button")).is_empty()
  })
}
