import calls { Edit, Seen }
import tasks
import test_tabs { BrowserTab, css }
import server/scenarios { kill, start, wait }
import ./main { play }
import ./people
import ./surveys
import ./testing/accounts { as_seen, crew_named, joined, signed_in }
import ./testing/mines {
  Mine, deciding, downloaded, locking, marker, mine_with_two_loops, open_mine, rated_mine,
  start_survey,
}
import ./testing/screens { cells, fill_in_report, open_report_form }

with scenarios

test "readings are numbered in order, and a chief can enter one for a crew" {
  play(() => {
    mine = open_mine()
    mine.ann_reports("BM", "A", 1200)
    mine.bo_reports("C", "A", -35)
    _ = mine.chief.send(Server.readings.report(mine.id, mine.form("Night shift", "B", "C", 0)))
    expect mine.record() == [
      "1: 0>1 1200, Day shift, ann",
      "2: 3>1 -35, Night shift, bo",
      "3: 2>3 0, Night shift, Chief surveyor",
    ]
  })
}

test "a surveyor reports only for the crew that they're in now, and old readings stay behind" {
  play(() => {
    mine = open_mine()
    mine.ann_reports("BM", "A", 1200)
    mine.chief.send(
      Server.crews.assign(as_seen(mine.chief, "ann"), crew_named(mine.chief, "Night shift"))
    )
    expect mine.ann_reports("A", "B", 5) fails e
      and e.message == "You aren't in that crew, so you can't report for it."
    expect mine.record() == ["1: 0>1 1200, Day shift, ann"]
  })
}

test "a chief who is in a crew is offered that first, and a disbanded crew gets no readings" {
  play(() => {
    mine = open_mine()
    stale = mine.form("Shaft crew", "BM", "A", 7)
    mine.chief.send(Server.crews.disband(stale.crew_id))
    mine.chief.send(Server.people.set_role(as_seen(mine.chief, "bo"), :chief))
    expect mine.bo.send(Server.readings.crews_to_report_for()).map(it => it.name)
      == ["Night shift", "Day shift"]
    expect mine.bo.send(Server.readings.report(mine.id, stale)) fails e
      and e.message == "Shaft crew has been disbanded."
  })
}

test "someone who is in no crew can't report or read" {
  play(() => {
    (mine, stranger) = (open_mine(), joined("mal"))
    reporting = Server.readings.report(mine.id, mine.form("Day shift", "BM", "A", 1))
    expect stranger.send(reporting) fails e and e.kind is :forbidden
    expect stranger.send(Server.surveys.get(mine.id)) fails e and e.kind is :forbidden
  })
}

test "a reading needs two different markers that are still listed, in a survey that isn't locked" {
  play(() => {
    mine = open_mine()
    expect mine.ann_reports("A", "A", 0) fails e and e.message == "Choose two different markers."

    stale = each(mine.form("Day shift", "A", "D", 7), mine.form("Day shift", "D", "A", 7))
    mine.chief.send(Server.markers.remove(mine.id, Seen.of(marker(mine.chief, mine.id, "D"))))
    expect mine.ann.send(Server.readings.report(mine.id, stale)) fails e
      and e.message.contains("It may have been removed.")

    mine.chief.send(locking(mine.chief, mine.id))
    expect mine.ann_reports("A", "B", 7) fails e and e.message.contains("North ramp is locked.")
    expect mine.record().is_empty()
  })
}

test "a reading needs a distance just while its survey has a rate" {
  play(() => {
    mine = rated_mine()
    reporting = Server.readings.report(mine.id, mine.form("Day shift", "BM", "A", 7))
    expect [mine.ann, mine.chief][each(0, 1)].send(reporting) fails e
      and e.message == "This survey has a rate, so enter the distance."
    mine.ann_reports("BM", "A", 7, distance: 10_000)

    _ = mine.chief.send(mine.rating(none))
    expect mine.ann.send(reporting) == 2
    mine.ann_reports("BM", "A", 7, distance: 10_000)
    loops = mine.ann.send(Server.surveys.get(mine.id)).sheet().findings().loops
    expect loops.map(it => it.allowance) == [3, 3]
  })
}

test "a marker that has a reading can't be removed" {
  play(() => {
    mine = open_mine()
    mine.ann_reports("A", "B", 7)
    measured = marker(mine.chief, mine.id, each("A", "B"))
    expect mine.chief.send(Server.markers.remove(mine.id, Seen.of(measured))) fails e
      and e.message == "{measured.name} has readings on record, so it can't be removed."
  })
}

test "two crews that report at once get a number each" {
  play(() => {
    mine = open_mine()
    forms = [mine.form("Day shift", "A", "B", 1), mine.form("Night shift", "A", "B", 2)]
    clients = [copy mine.ann, copy mine.bo]
    simulate(only: [], () => {
      numbers = tasks.map_index(4, i => {
        clients[i % 2].send(Server.readings.report(mine.id, forms[i % 2]))
      })

      expect numbers.sorted() == [1, 2, 3, 4]
      saved = mine.readings()
      for i, number in numbers {
        expect saved[number - 1].difference == forms[i % 2].difference
      }
    })
  })
}

test "a reading is saved once, even if the server crashes and it's sent again" {
  play(() => {
    mine = open_mine()
    reporting = Server.readings.report(mine.id, mine.form("Day shift", "BM", "A", 1200))
    same_call = mine.ann.with_header("idempotency-key", "first-reading")
    _ = simulate(() => same_call.post_call(reporting))
    expect same_call.send(reporting) == 1
    kill()
    start([])
    expect same_call.send(reporting) == 1
    expect mine.record() == ["1: 0>1 1200, Day shift, ann"]
  })
}

// ## Through the page

test "a crew reports a run, and is told how each reading fits" with test_tabs {
  play(() => {
    mine = open_mine()
    tab = open_report_form(mine.ann, mine.id)
    expect tab.texts(css("dialog option")) == ["Day shift"]
    fill_in_report(tab, "BM", "A", "-1250")
    expect tab.is_visible("A is 1.250 m below BM.")
    tab.click("Save reading")
    expect tab.is_visible("Reading 1 is saved. It extends the network, and no loop checks it yet.")
    expect (tab.value("From"), tab.value("To"), tab.value("Difference (mm)")) == ("A", "", "")

    tab.type("To", "BM")
    tab.type("Difference (mm)", "+1,256")
    expect tab.is_visible("BM is 1.256 m above A.")
    tab.click("Save reading")
    expect tab.is_visible("Reading 2 is saved. Its loop fails, at +6 mm, with 5 mm allowed.")
    fill_in_report(tab, "A", "BM", "1245")
    tab.click("Save reading")
    expect tab.is_visible("Reading 3 is saved. Its loop closes, at −5 mm, with 5 mm allowed.")

    tab.click("Done")
    expect cells(tab, 1) == ["#3", "#2", "#1"]
    expect cells(tab, 2) == ["A", "A", "BM"] and cells(tab, 3) == ["BM", "BM", "A"]
    expect cells(tab, 4) == ["+1,245", "+1,256", "−1,250"]
    expect cells(tab, 6) == ["Checked", "Suspect", "Checked"]
    expect cells(tab, 7) == ["Close a loop", "Close a loop", "Connect"]
    expect cells(tab, 8) == ["Day shift", "Day shift", "Day shift"]
  })
}

// What the open form says of the reading that it last saved, once the page has caught up.
fn outcome(tab: BrowserTab) -> Text {
  wait(15s)
  tone = ["danger", "success"].first_where(it => tab.count(css("dialog .alert.{it}")) == 1)
  "{tone else "plain"}: {tab.texts(css("dialog .alert")).join("")}"
}

test "what an open form says of its last reading follows the other crews' work" with test_tabs {
  play(() => {
    mine = open_mine()
    mine.ann_reports("BM", "A", 1200)
    tab = open_report_form(mine.ann, mine.id)
    fill_in_report(tab, "BM", "B", "1700")
    tab.click("Save reading")
    fill_in_report(tab, "B", "C", "-3")
    tab.type("Note", "Wet floor")

    saved = "Reading 2 is saved. It extends the network,"
    expect outcome(tab) == "plain: {saved} and no loop checks it yet."
    mine.bo_reports("BM", "B", 1740)
    expect outcome(tab) == "danger: {saved} but loop 3 fails, and it's in that loop."
    mine.bo.send(deciding(mine, 3, :set_aside))
    expect outcome(tab) == "plain: {saved} and no loop checks it yet."
    mine.bo_reports("BM", "B", 1702)
    expect outcome(tab) == "success: {saved} and it's checked by a loop that closes."
    mine.bo_reports("BM", "B", 1790)
    expect outcome(tab) == "danger: {saved} but loop 5 fails, and it's in that loop."
    mine.bo.send(deciding(mine, 3, :put_back))
    expect outcome(tab) == "danger: {saved} but loop 3 fails, and it's in that loop."
    mine.chief.send(deciding(mine, 2, :set_aside))
    expect outcome(tab) == "plain: Reading 2 is saved. It has been set aside."
    expect ["From", "To", "Difference (mm)", "Note"].map(field => tab.value(field))
      == ["B", "C", "-3", "Wet floor"]
  })
}

test "an open form follows a reading that closed a loop, as that loop goes" with test_tabs {
  play(() => {
    mine = open_mine()
    mine.bo_reports("BM", "A", 1200)
    tab = open_report_form(mine.ann, mine.id)
    fill_in_report(tab, "BM", "A", "1240")
    tab.click("Save reading")
    expect outcome(tab)
      == "danger: Reading 2 is saved. Its loop fails, at +40 mm, with 5 mm allowed."

    (number, words) =
      each((1, "It extends the network, and no loop checks it yet."), (2, "It has been set aside."))
    mine.chief.send(deciding(mine, number, :set_aside))
    expect outcome(tab) == "plain: Reading 2 is saved. {words}"
  })
}

const how_to_sign = "Whole millimeters. Put a minus before a fall, as in -1250."

fn read_back(tab: BrowserTab) -> Text { tab.texts(css("dialog .field > .muted")).join("") }

test "the form reads back a marker that's typed over another, with the cursor still there"
    with test_tabs {
  play(() => {
    mine = open_mine(["BM", "A", "B", "C"])
    tab = open_report_form(mine.ann, mine.id)
    fill_in_report(tab, "BM", "A", "1700")
    (field, typed, sentence, saved) = each(
      ("To", "B", "B is 1.700 m above BM.", "1: 0>2 1700, Day shift, ann"),
      ("From", "C", "A is 1.700 m above C.", "1: 3>1 1700, Day shift, ann"),
      ("To", "", how_to_sign, ""),
      ("To", "Z", how_to_sign, ""),
    )

    tab.type(field, typed)
    expect tab.is_focused(field) and read_back(tab) == sentence
    tab.press("enter")
    expect mine.record().join("") == saved
  })
}

table End | label: Str {
  from    | "From"
  to      | "To"
}

table Word | text: Str {
  bm       | "BM"
  a        | "A"
  b        | "B"
  small_b  | "b"
  spaced_b | " B "
  unlisted | "Z"
  nothing  | ""
}

type Key = down | escape | backspace | tab | m

type Touch =
  | enter_word(End, Word)
  | press(End, Key)
  | pick(End)
  | swap_names  // The chief gives A and B each other's.
  | save

type Touches = List<Touch> where 4 <= it.size <= 12

fn Mine.swap_names(self) {
  (a, b) = (marker(@chief, @id, "A").id, marker(@chief, @id, "B").id)
  _ = @chief.send(Server.markers.rename(@id, a, Edit.of("A", "Spare")))
  _ = @chief.send(Server.markers.rename(@id, b, Edit.of("B", "A")))
  _ = @chief.send(Server.markers.rename(@id, a, Edit.of("Spare", "B")))
  wait(15s)
}

test "whatever was done to the form, it saves the markers that it reads back" (touches: Touches)
    with test_tabs {
  set_time_limit(5m)
  play(() => {
    mine = open_mine(["BM", "A", "B"])
    tab = open_report_form(mine.ann, mine.id)
    fill_in_report(tab, "BM", "A", "1700")
    for touch in touches + [Touch.save] {
      match touch {
        :enter_word(end, word) => tab.type(end.label, word.text)
        :press(end, key) => tab.press_in(end.label, key.name)
        :pick(end) => for key in ["down", "enter"] { tab.press_in(end.label, key) }
        :swap_names => mine.swap_names()
        :save => {
          (sentence, count) = (read_back(tab), mine.readings().size)
          tab.click("Save reading")
          survey = mine.ann.send(Server.surveys.get(mine.id))
          if sentence != how_to_sign {
            saved = survey.readings.get(count) else panic("nothing was saved for {sentence}")
            (from, to) = (survey.markers[saved.from].name, survey.markers[saved.to].name)
            expect sentence == "{to} is 1.700 m above {from}."
          }

          tab.type("Difference (mm)", "1700")
        }
      }

      if tab.count(css("dialog")) == 0 { return }  // Escape has closed it.
    }
  })
}

test "a difference in meters, or a marker that isn't listed, is refused at its field"
    with test_tabs {
  play(() => {
    mine = open_mine()
    tab = open_report_form(mine.ann, mine.id)
    (to, difference) = each(
      ("A", "1.250"),
      ("A", "1,25"),
      ("A", "1.000"),
      ("A", "10000001"),
      ("Z", "5"),
      ("BM", "0"),
    )
    fill_in_report(tab, "BM", to, difference)
    tab.click("Save reading")
    expect tab.count(css(".field .field-error")) == 1 and mine.record().is_empty()
    expect tab.value("Difference (mm)") == difference
  })
}

test "a reading can be reported with a distance, which its row, its panel and the file give"
    with test_tabs {
  play(() => {
    mine = open_mine()
    tab = open_report_form(mine.ann, mine.id)
    for distance in ["1", "10,000", ""] {
      fill_in_report(tab, "BM", "A", "7")
      if not distance.is_empty() { tab.type("Distance (m)", distance) }
      tab.click("Save reading")
    }

    tab.click("Done")
    expect cells(tab, 5).reversed() == ["1", "10,000", "—"]
    expect downloaded(mine, "readings").map(row => Text(row.cut_last(',').1 else "?"))
      == ["Distance (m)", "1", "10000", ""]
    for (number, words) in [(2, "It was run over 10,000 m."), (3, "It has no distance.")] {
      tab.visit("/surveys/{mine.id}/readings/{number}")
      expect tab.is_visible(words)
    }
  })
}

test "a distance that isn't whole meters from 1 to 10,000 is refused at its field" with test_tabs {
  play(() => {
    mine = open_mine()
    tab = open_report_form(mine.ann, mine.id)
    fill_in_report(tab, "BM", "A", "7")
    tab.type("Distance (m)", each("0", "-5", "12.5", "10,001"))
    tab.click("Save reading")
    expect tab.count(css(".field .field-error")) == 1 and mine.record().is_empty()
  })
}

test "a crew whose form was open before there was a rate is asked for the distance" with test_tabs {
  play(() => {
    mine = open_mine()
    tab = open_report_form(mine.ann, mine.id)
    fill_in_report(tab, "BM", "A", "7")
    _ = mine.chief.send(mine.rating(12))
    wait(each(0s, 15s))
    tab.click("Save reading")
    expect tab.count(css(".field .field-error")) == 1 and mine.record().is_empty()
    tab.type("Distance (m)", "80")
    tab.click("Save reading")
    expect mine.readings().map(it => (it.difference, it.distance)) == [(7, some(80))]
  })
}

test "a crew is told its loop's own allowance" with test_tabs {
  play(() => {
    mine = rated_mine()
    (distance, back, outcome) = each(
      (100, "-1205", "closes, at −5 mm, with 5 mm allowed"),
      (100, "-1206", "fails, at −6 mm, with 5 mm allowed"),
      (10, "-1203", "closes, at −3 mm, with 3 mm allowed"),
      (10, "-1204", "fails, at −4 mm, with 3 mm allowed"),
    )
    mine.ann_reports("BM", "A", 1200, distance: Distance.of(distance))
    tab = open_report_form(mine.ann, mine.id)
    fill_in_report(tab, "A", "BM", back)
    tab.type("Distance (m)", "{distance}")
    tab.click("Save reading")
    expect tab.is_visible("Reading 2 is saved. Its loop {outcome}.")
  })
}

test "each loop's row, ring and panel give its length and its allowance" with test_tabs {
  play(() => {
    mine = mine_with_two_loops()
    _ = mine.chief.send(mine.rating(none))
    mine.ann_reports("B", "A", -520)
    _ = mine.chief.send(mine.rating(12))

    tab = mine.bo.open_tab("/surveys/{mine.id}/loops")
    expect cells(tab, 1) == ["Loop 4", "Loop 5", "Loop 3"]
    expect cells(tab, 4) == ["200", "at least 450", "1,000"]
    expect cells(tab, 5) == ["+10", "−20", "+10"] and cells(tab, 6) == ["5", "8", "12"]
    expect tab.texts(css(".loop-card .extent"))
      == ["It's 200 m long, and is allowed 5 mm.", "It's at least 450 m long, and is allowed 8 mm."]

    for (number, words, distances) in [
      (3, "1,000 m long. It's within its allowance of 12 mm.", "450 m, 100 m, 450 m"),
      (5, "at least 450 m long. It's 12 mm beyond its allowance of 8 mm.", "no distance, 450 m"),
    ] {
      tab.visit("/surveys/{mine.id}/loops/{number}")
      expect tab.is_visible("Reading {number} closes this loop, which is {words}")
      expect tab.texts(css(".legs .distance")).join(", ") == distances
    }
  })
}

test "a ring names its markers and differences if it has up to 20 readings" with test_tabs {
  play(() => {
    count = each(15, 20, 21)
    stations = List.filled_by(count, i => "Station {i}")
    mine = open_mine(stations)
    for i in 0..count { mine.ann_reports(stations[i], stations[(i + 1) % count], 7) }

    tab = mine.ann.open_tab("/surveys/{mine.id}/loops")
    named: List<Text> = if count <= 20 { stations[count - 1..] + stations[..count - 1] } else { [] }
    expect tab.texts(css(".ring .name")) == named
    expect tab.texts(css(".ring .rise")) == List<Text>.filled(named.size, "+7")
    expect tab.count(css(".ring .reading text")) == count
    expect tab.count(css(".ring .reading:has(text) ~ .reading .line")) == 0  // None is run over.
  })
}

// Opens the Loops screen of a survey whose one loop goes through these markers, and fails.
fn open_ring(names: [Text]) -> BrowserTab {
  mine = open_mine(names)
  for i, name in names { mine.ann_reports(name, names[(i + 1) % names.size], 7) }
  mine.ann.open_tab("/surveys/{mine.id}/loops")
}

// Each name is whole and inside its card, and is clear of the other names and of every figure.
fn expect_legible_names(tab: BrowserTab, names: [Text]) {
  expect tab.texts(css(".ring .name")).sorted() == names.sorted()
  for width in [1280, 800, 390, 320] {
    tab.resize(width, 800)
    (card, boxes) = (tab.bounding_box(css(".loop-card")), tab.bounding_boxes(css(".ring .name")))
    others = tab.bounding_boxes(css(".ring text, .ring .reading rect, .loop-card > p"))
    expect card.x + card.width <= F64(width) and not tab.overflows_horizontally(css(".loop-card"))
    for i, box in boxes {
      expect card.x < box.x and box.x + box.width < card.x + card.width
      expect card.y < box.y and box.y + box.height < card.y + card.height
      expect not (others + boxes[..i]).any(other => other.overlaps(box))
    }
  }
}

test "a ring gives long names in full, on a phone too" with test_tabs {
  play(() => {
    names = ["BM"] + List.filled_by(16, i => "Level {3 + i / 8} station {10 + i % 8}")
    expect_legible_names(open_ring(names), names)
  })
}

test "a ring has room for the widest names, whether or not they have spaces" with test_tabs {
  set_time_limit(2m)
  play(() => {
    stem = each("W".repeat(23), "WWWW WWWW WWWW WWWW WWW", "W".repeat(10))
    names =
      List.filled_by(each(2, 7, 9, 10, 19, 20), i => "{stem}{"ABCDEFGHIJKLMNOPQRST"[i..i + 1]}")
    expect_legible_names(open_ring(names), names)
  })
}

test "a marker is picked from the list by part of its name" with test_tabs {
  play(() => {
    mine = open_mine(["BM", "Ramp 10", "Ramp 1"])
    tab = open_report_form(mine.ann, mine.id)
    fill_in_report(tab, "BM", "", "0")
    tab.type("To", "ramp")
    expect tab.texts(css("[role=option]")) == ["Ramp 1", "Ramp 10"]
    tab.click(css("[role=option]", text: "Ramp 10"))
    expect tab.is_visible("Ramp 10 is level with BM.")
    tab.click("Save reading")
    expect mine.record() == ["1: 0>1 0, Day shift, ann"]
  })
}

test "a chief who has no crews is sent to form one" with test_tabs {
  play(() => {
    chief = signed_in("chief")
    tab = open_report_form(chief, start_survey(chief, ["BM", "A"]))
    tab.click("Form a crew")
    expect tab.address() == "/people"
  })
}

test "a chief enters a crew's field book, and the crew stays chosen" with test_tabs {
  play(() => {
    mine = open_mine()
    tab = open_report_form(mine.chief, mine.id)
    tab.type(css("dialog select"), "Night shift")
    for (from, to) in [("BM", "A"), ("A", "B")] {
      fill_in_report(tab, from, to, "7")
      tab.click("Save reading")
    }

    expect mine.readings().map(reading => reading.crew) == ["Night shift", "Night shift"]
  })
}

test "a reading is saved once, whatever the network does" with test_tabs {
  play(() => {
    mine = open_mine()
    tab = open_report_form(mine.ann, mine.id)
    fill_in_report(tab, "BM", "A", "7")
    tab.set_network(each(:lost_request(1), :lost_reply(1), :repeat(5s)))
    tab.click("Save reading")
    wait(45s)
    expect mine.record() == ["1: 0>1 7, Day shift, ann"] and tab.value("From") == "A"
  })
}

test "a reading that's being typed isn't lost if the survey is locked meanwhile" with test_tabs {
  play(() => {
    mine = open_mine()
    tab = open_report_form(mine.ann, mine.id)
    fill_in_report(tab, "BM", "A", "7")
    mine.chief.send(locking(mine.chief, mine.id))
    wait(15s)
    tab.click("Save reading")
    expect tab.is_visible("North ramp is locked. A chief surveyor can unlock it.")
    expect tab.value("Difference (mm)") == "7"
  })
}
