import calls { Edit }
import tasks
import test_tabs { BrowserTab, css }
import server/scenarios { kill, start, wait }
import ./main { play }
import ./readings
import ./testing/accounts { surveyor }
import ./testing/mines {
  Mine, correcting, deciding, downloaded, listing, locking, marker, open_mine, setting_aside,
}
import ./testing/screens { open_disturbed_form, open_marker }

with scenarios

// Loop 3 closes, and loop 5 fails at +40 mm.
fn mine_with_five() -> Mine {
  mine = open_mine(["BM", "A", "B", "C"])
  mine.ann_reports("BM", "A", 1200)
  mine.ann_reports("A", "B", 500)
  mine.ann_reports("BM", "B", 1700)
  mine.ann_reports("B", "C", 300)
  mine.ann_reports("A", "C", 840)
  mine
}

fn set_aside_numbers(mine: Mine) -> List<Int> {
  mine.readings().filter(it => it.is_set_aside).map(it => it.number)
}

// Each reading's decisions, in a line.
fn records(mine: Mine) -> List<Text> {
  mine.readings().map(reading => {
    reading.decisions.map(it => "{it.ruling.name} by {it.by}: {it.reason}").join(", ")
  })
}

fn heights(mine: Mine) -> List<Text> { downloaded(mine, "heights")[1..] }

const hit = "set_aside by ann: Hit by the loader"

test "each of a marker's readings gets a decision of its own, and the others get none" {
  play(() => {
    mine = mine_with_five()
    wait(1h)
    began = Clock.now()
    mine.ann.send(listing(mine, "A", [1, 2, 5], "Hit by the loader"))
    ended = Clock.now()
    kill()
    start([])

    expect records(mine) == [hit, hit, "", "", hit]
    expect mine.readings()
      .flat_map(it => it.decisions)
      .all(it => { began <= it.at <= ended and not it.is_by_chief })

    expect downloaded(mine, "readings")[1..].map(row => row.ends_with(",Hit by the loader,"))
      == [true, true, false, false, true]
    expect heights(mine)
      == ["BM,100.000,Known", "A,,Not connected", "B,101.700,Unchecked", "C,102.000,Unchecked"]
  })
}

test "a marker whose readings were set aside can be measured again" {
  play(() => {
    mine = mine_with_five()
    mine.ann.send(setting_aside(mine, "A"))
    mine.ann_reports("BM", "A", 1160)
    mine.ann_reports("A", "C", 840)
    expect downloaded(mine, "loops")[1..] == ["7,4,0,4,0,5,Closes"]
    expect heights(mine)[1..] == ["A,101.160,Checked", "B,101.700,Checked", "C,102.000,Checked"]
  })
}

test "one of a marker's readings can be put back by itself" {
  play(() => {
    mine = mine_with_five()
    mine.ann.send(setting_aside(mine, "A"))
    mine.ann.send(deciding(mine, 1, :put_back))
    expect set_aside_numbers(mine) == [2, 5] and heights(mine)[1] == "A,101.200,Unchecked"
  })
}

test "a reading that's set aside already keeps its own reason, whoever's it is" {
  play(() => {
    mine = mine_with_five()
    mine.bo_reports("C", "A", -800)
    mine.ann.send(deciding(mine, 2, :set_aside, reason: "Bad setup"))
    mine.bo.send(deciding(mine, 6, :set_aside, reason: "Misread"))
    mine.ann.send(listing(mine, "A", [1, 5], "Hit by the loader"))
    expect records(mine)
      == [hit, "set_aside by ann: Bad setup", "", "", hit, "set_aside by bo: Misread"]
  })
}

test "the known marker keeps its height, and a chief's decisions are marked as a chief's" {
  play(() => {
    mine = mine_with_five()
    mine.chief.send(listing(mine, "BM", [1, 3], "Blasted"))
    expect mine.readings().map(it => it.decisions.count(made => made.is_by_chief))
      == [1, 0, 1, 0, 0]
    expect heights(mine)
      == ["BM,100.000,Known", "A,,Not connected", "B,,Not connected", "C,,Not connected"]
    expect downloaded(mine, "loops")[1..] == ["5,3,0,3,40,5,Fails"]
    expect downloaded(mine, "readings")[1..].map(row => row.contains(",Suspect,"))
      == [false, true, false, true, true]
  })
}

const out_of_date = "The readings at A have just changed. Look again before you set them aside."

test "a list that's out of date is refused, even if a decision has been undone since" {
  play(() => {
    mine = mine_with_five()
    (late, al) = (setting_aside(mine, "A"), surveyor(mine.chief, "al", "Day shift"))
    match each(0..3) {
      0 => _ = al.send(Server.readings.report(mine.id, mine.form("Day shift", "A", "B", 540)))
      1 => al.send(deciding(mine, 5, :set_aside))
      else => {
        al.send(deciding(mine, 5, :set_aside))
        al.send(deciding(mine, 5, :put_back))
      }
    }

    before = mine.readings()
    expect mine.ann.send(late) fails e and e.message == out_of_date
    expect mine.readings() == before and not before[0].is_set_aside and not before[1].is_set_aside
  })
}

test "a reading elsewhere, a corrected distance or a new name doesn't put a list out of date" {
  play(() => {
    mine = mine_with_five()
    (late, al) = (setting_aside(mine, "A"), surveyor(mine.chief, "al", "Day shift"))
    _ = al.send(Server.readings.report(mine.id, mine.form("Day shift", "B", "C", 301)))
    mine.chief.send(correcting(mine, 1, 80))
    id = marker(mine.chief, mine.id, "A").id
    _ = mine.chief.send(Server.markers.rename(mine.id, id, Edit.of("A", "Old A")))
    mine.ann.send(late)
    expect records(mine) == [hit, hit, "", "", hit, ""]
  })
}

test "a list that no form would show is refused" {
  play(() => {
    mine = mine_with_five()
    numbers = each<List<Int>>([], [1, 2], [1, 2, 4, 5], [1, 1, 2, 5], [5, 2, 1])
    expect mine.chief.send(listing(mine, "A", numbers, "Blasted")) fails e
      and e.message == out_of_date
    expect set_aside_numbers(mine).is_empty()
  })
}

test "it's refused with nothing to set aside, and in a survey that has been locked" {
  play(() => {
    mine = mine_with_five()
    mine.ann.send(setting_aside(mine, "C"))
    before = records(mine)
    expect mine.ann.send(setting_aside(mine, "C")) fails e
      and e.message == "C has no readings left to set aside."

    late = setting_aside(mine, "A")
    mine.chief.send(locking(mine.chief, mine.id))
    expect [mine.ann, mine.chief][each(0, 1)].send(late) fails e
      and e.message == "North ramp is locked. A chief surveyor can unlock it."
    expect records(mine) == before
  })
}

test "one reading that needs a chief stops a surveyor's whole list, and a chief can send that" {
  play(() => {
    mine = mine_with_five()
    why = match each(0..3) {
      0 => {
        mine.bo_reports("C", "A", -800)
        "6. Only a chief surveyor can set aside or put back another crew's reading."
      }
      1 => {
        mine.ann.send(deciding(mine, 5, :set_aside))
        mine.chief.send(deciding(mine, 5, :put_back))
        "5. A chief surveyor decided on this reading, so only a chief can change that."
      }
      else => {
        for _ in 0..3 {
          mine.ann.send(deciding(mine, 2, :set_aside))
          mine.ann.send(deciding(mine, 2, :put_back))
        }

        "2. This reading has been set aside and put back so often that only a chief can change it now."
      }
    }

    before = records(mine)
    expect mine.ann.send(setting_aside(mine, "A")) fails e
      and e.kind is :forbidden
      and e.message == "Nothing was set aside, because of reading {why}"
    expect records(mine) == before
    mine.chief.send(setting_aside(mine, "A"))
    expect mine.readings().filter(it => not it.is_set_aside).map(it => it.number) == [3, 4]
  })
}

test "if two markers that share a reading are sent at once, one list goes and the other stays" {
  play(() => {
    mine = mine_with_five()
    sent = [setting_aside(mine, "A"), setting_aside(mine, "C")]
    clients = [copy mine.ann, copy mine.chief]
    simulate(only: [], () => {
      went = tasks.map_index(2, i => clients[i].post_call(sent[i]).status() == 200)
      expect went[0] != went[1]
      expect mine.readings().map(it => it.decisions.size)
        == if went[0] { [1, 1, 0, 0, 1] } else { [0, 0, 0, 1, 1] }
    })
  })
}

// ## Through the page

const button = "Set aside its readings"

fn send_reason(tab: BrowserTab, reason: Str = "Hit by the loader") {
  tab.type("Reason", reason)
  tab.click("Set aside readings")
}

fn listed_numbers(tab: BrowserTab) -> Text { tab.texts(css(".listed .reading-number")).join(" ") }

test "a surveyor sees a marker's readings and the forecast, and sets them aside" with test_tabs {
  play(() => {
    mine = mine_with_five()
    tab = open_disturbed_form(mine.ann, mine, "A")
    expect tab.is_visible("Set aside 3 readings at A?") and listed_numbers(tab) == "1 2 5"
    expect tab.texts(css(".listed .course")) == ["BM → A", "A → B", "A → C"]
    expect tab.texts(css(".listed .number")) == ["+1,200 mm", "+500 mm", "+840 mm"]
    expect tab.texts(css(".preview dd")) == ["1 of 2 loops fails", "No loops to check yet"]
    expect tab.texts(css(".effect")) == ["1 marker would be left with no height."]
    expect tab.count(css("dialog .alert")) == 0

    send_reason(tab)
    expect records(mine) == [hit, hit, "", "", hit]
    expect tab.count(css("dialog")) == 0 and not tab.is_visible(button)
    expect tab.texts(css(".panel-heading .badge")) == ["Not connected"]
    tab.visit("/surveys/{mine.id}/readings/5")
    expect tab.texts(css(".record q")) == ["Hit by the loader"] and tab.is_visible("Put back")
  })
}

test "the form leaves out a reading that's set aside, even just before it's opened" with test_tabs {
  play(() => {
    mine = mine_with_five()
    tab = open_marker(mine.ann, mine, "A")
    mine.ann.send(deciding(mine, 2, :set_aside, reason: "Bad setup"))
    wait(15s)
    tab.click(button)
    expect listed_numbers(tab) == "1 5"
    send_reason(tab)
    expect records(mine) == [hit, "set_aside by ann: Bad setup", "", "", hit]
  })
}

test "a chief sends the form at the known marker, and each record says so" with test_tabs {
  play(() => {
    mine = mine_with_five()
    tab = open_disturbed_form(mine.chief, mine, "BM")
    expect listed_numbers(tab) == "1 3"
    expect tab.texts(css(".preview dd")) == ["1 of 2 loops fails", "The only loop fails"]
    expect tab.texts(css(".effect")) == ["3 markers would be left with no height."]
    send_reason(tab)
    expect tab.texts(css(".panel-heading .badge, .measured strong")) == ["Known", "100.000 m"]
    for number in [1, 3] {
      tab.visit("/surveys/{mine.id}/readings/{number}")
      expect tab.texts(css(".record .badge")) == ["By a chief"]
    }
  })
}

test "the forecast tells of a height that would move, as well as one that would go" with test_tabs {
  play(() => {
    mine = mine_with_five()
    expect open_disturbed_form(mine.ann, mine, "B").texts(css(".effect"))
      == ["1 marker would be left with no height. 1 height would change."]
  })
}

test "a form whose list has changed is stopped once, whether or not the page had heard"
    with test_tabs {
  play(() => {
    mine = mine_with_five()
    (al, tab) = (surveyor(mine.chief, "al", "Day shift"), open_disturbed_form(mine.ann, mine, "A"))
    has_heard = each(false, true)
    if not has_heard { tab.set_network(:offline) }
    numbers = if each(false, true) {
      _ = al.send(Server.readings.report(mine.id, mine.form("Day shift", "A", "B", 540)))
      "1 2 5 6"
    } else {
      al.send(deciding(mine, 5, :set_aside))
      "1 2"
    }

    if has_heard { wait(15s) } else { tab.set_network(:ok) }
    before = records(mine)
    send_reason(tab)
    expect tab.has_text(css("dialog"), "changed") and records(mine) == before
    expect listed_numbers(tab) == numbers
    tab.click("Set aside readings")
    expect mine.readings().filter(it => not it.is_set_aside).map(it => it.number) == [3, 4]
  })
}

test "a form whose readings have all gone says so, and adds to no record" with test_tabs {
  play(() => {
    mine = mine_with_five()
    tab = open_disturbed_form(mine.ann, mine, "A")
    mine.chief.send(setting_aside(mine, "A"))
    wait(15s)
    expect tab.is_visible("They've all been set aside now.")
    send_reason(tab)
    send_reason(tab)
    expect tab.is_visible("A has no readings left to set aside.")
    expect mine.readings().map(it => it.decisions.size) == [1, 1, 0, 0, 1]
  })
}

test "a reading elsewhere doesn't stop an open form, and a lost reply saves it once"
    with test_tabs {
  play(() => {
    mine = mine_with_five()
    tab = open_disturbed_form(mine.ann, mine, "A")
    mine.bo_reports("B", "C", 301)
    wait(15s)
    tab.set_network(each(:ok, :lost_reply(1)))
    send_reason(tab)
    wait(15s)
    expect records(mine) == [hit, hit, "", "", hit, ""] and tab.count(css("dialog")) == 0
  })
}

test "the form is refused with a blank reason, or once the survey is locked" with test_tabs {
  play(() => {
    mine = mine_with_five()
    tab = open_disturbed_form(mine.ann, mine, "A")
    send_reason(tab, reason: "  ")
    expect tab.is_visible("Say why, in up to 200 characters.")

    mine.chief.send(locking(mine.chief, mine.id))
    wait(15s)
    send_reason(tab)
    expect tab.is_visible("North ramp is locked. A chief surveyor can unlock it.")
    expect records(mine) == ["", "", "", "", ""]
    for client in [mine.ann, mine.chief] {
      expect not open_marker(client, mine, "A").is_visible(button)
    }
  })
}

test "the form tells a surveyor which readings need a chief, and is refused" with test_tabs {
  play(() => {
    mine = mine_with_five()
    mine.bo_reports("C", "A", -800)
    tab = open_disturbed_form(mine.ann, mine, "A")
    why = "Only a chief surveyor can set aside or put back another crew's reading."
    expect listed_numbers(tab) == "1 2 5 6" and tab.texts(css(".listed .refusal")) == [why]
    expect tab.has_text(css("dialog .alert"), "ask a chief surveyor")
    send_reason(tab)
    expect tab.is_visible("Nothing was set aside, because of reading 6. {why}")
    expect set_aside_numbers(mine).is_empty()
  })
}
