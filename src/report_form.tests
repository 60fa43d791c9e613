// The form in which a crew reports readings.
import calls { Edit }
import test_tabs { BrowserTab, css }
import server/scenarios { wait }
import ../share/measures { Difference, Distance }
import ./main { play }
import ./markers
import ./surveys
import ./testing/accounts { signed_in }
import ./testing/mines {
  Mine, deciding, downloaded, locking, marker, open_mine, rated_mine, start_survey,
}
import ./testing/screens { cells, fill_in_report, open_report_form }

with scenarios, test_tabs

test "a crew reports a run, and is told how each reading fits" {
  play(() => {
    mine = open_mine()
    tab = open_report_form(mine.ann, mine.id)
    expect tab.texts(css("dialog option")) == ["Day shift"]
    fill_in_report(tab, "BM", "A", "-1250")
    expect tab.is_visible("A is 1.250 m below BM.")
    tab.click("Save reading")
    expect tab.is_visible("Reading 1 is saved. It extends the network, and no loop checks it yet.")
    expect (tab.value("From"), tab.value("To"), tab.value("Difference (mm)")) == ("A", "", "")

    tab.type("To", "BM")
    tab.type("Difference (mm)", "+1,256")
    expect tab.is_visible("BM is 1.256 m above A.")
    tab.click("Save reading")
    expect tab.is_visible("Reading 2 is saved. Its loop fails, at +6 mm, with 5 mm allowed.")
    fill_in_report(tab, "A", "BM", "1245")
    tab.click("Save reading")
    expect tab.is_visible("Reading 3 is saved. Its loop closes, at −5 mm, with 5 mm allowed.")

    tab.click("Done")
    expect cells(tab, 1) == ["#3", "#2", "#1"]
    expect cells(tab, 2) == ["A", "A", "BM"] and cells(tab, 3) == ["BM", "BM", "A"]
    expect cells(tab, 4) == ["+1,245", "+1,256", "−1,250"]
    expect cells(tab, 6) == ["Checked", "Suspect", "Checked"]
    expect cells(tab, 7) == ["Close a loop", "Close a loop", "Connect"]
    expect cells(tab, 8) == ["Day shift", "Day shift", "Day shift"]
  })
}

// What the open form says of the reading that it last saved, once the page has caught up.
fn outcome(tab: BrowserTab) -> Text {
  wait(15s)
  tone = ["danger", "success"].first_where(it => tab.count(css("dialog .alert.{it}")) == 1)
  "{tone else "plain"}: {tab.texts(css("dialog .alert")).join("")}"
}

test "what an open form says of its last reading follows the other crews' work" {
  play(() => {
    mine = open_mine()
    mine.ann_reports("BM", "A", 1200)
    tab = open_report_form(mine.ann, mine.id)
    fill_in_report(tab, "BM", "B", "1700")
    tab.click("Save reading")
    fill_in_report(tab, "B", "C", "-3")
    tab.type("Note", "Wet floor")

    saved = "Reading 2 is saved. It extends the network,"
    expect outcome(tab) == "plain: {saved} and no loop checks it yet."
    mine.bo_reports("BM", "B", 1740)
    expect outcome(tab) == "danger: {saved} but loop 3 fails, and it's in that loop."
    mine.bo.send(deciding(mine, 3, :set_aside))
    expect outcome(tab) == "plain: {saved} and no loop checks it yet."
    mine.bo_reports("BM", "B", 1702)
    expect outcome(tab) == "success: {saved} and it's checked by a loop that closes."
    mine.bo_reports("BM", "B", 1790)
    expect outcome(tab) == "danger: {saved} but loop 5 fails, and it's in that loop."
    mine.bo.send(deciding(mine, 3, :put_back))
    expect outcome(tab) == "danger: {saved} but loop 3 fails, and it's in that loop."
    mine.chief.send(deciding(mine, 2, :set_aside))
    expect outcome(tab) == "plain: Reading 2 is saved. It has been set aside."
    expect ["From", "To", "Difference (mm)", "Note"].map(field => tab.value(field))
      == ["B", "C", "-3", "Wet floor"]
  })
}

test "an open form follows a reading that closed a loop, as that loop goes" {
  play(() => {
    mine = open_mine()
    mine.bo_reports("BM", "A", 1200)
    tab = open_report_form(mine.ann, mine.id)
    fill_in_report(tab, "BM", "A", "1240")
    tab.click("Save reading")
    expect outcome(tab)
      == "danger: Reading 2 is saved. Its loop fails, at +40 mm, with 5 mm allowed."

    (number, words) =
      each((1, "It extends the network, and no loop checks it yet."), (2, "It has been set aside."))
    mine.chief.send(deciding(mine, number, :set_aside))
    expect outcome(tab) == "plain: Reading 2 is saved. {words}"
  })
}

const how_to_sign = "Whole millimeters. Put a minus before a fall, as in -1250."

fn read_back(tab: BrowserTab) -> Text { tab.texts(css("dialog .field > .muted")).join("") }

test "the form reads back a marker that's typed over another, with the cursor still there" {
  play(() => {
    mine = open_mine(["BM", "A", "B", "C"])
    tab = open_report_form(mine.ann, mine.id)
    fill_in_report(tab, "BM", "A", "1700")
    (field, typed, sentence, saved) = each(
      ("To", "B", "B is 1.700 m above BM.", "1: 0>2 1700, Day shift, ann"),
      ("From", "C", "A is 1.700 m above C.", "1: 3>1 1700, Day shift, ann"),
      ("To", "", how_to_sign, ""),
      ("To", "Z", how_to_sign, ""),
    )

    tab.type(field, typed)
    expect tab.is_focused(field) and read_back(tab) == sentence
    tab.press("enter")
    expect mine.record().join("") == saved
  })
}

table End | label: Str {
  from    | "From"
  to      | "To"
}

table Word | text: Str {
  bm       | "BM"
  a        | "A"
  b        | "B"
  small_b  | "b"
  spaced_b | " B "
  unlisted | "Z"
  nothing  | ""
}

type Key = down | escape | backspace | tab | m

type Touch =
  | enter_word(End, Word)
  | press(End, Key)
  | pick(End)
  | swap_names  // The chief gives A and B each other's.
  | save

type Touches = List<Touch> where 4 <= it.size <= 12

fn swap_names(mine: Mine) {
  Mine { chief, id, .. } = mine
  (a, b) = (marker(chief, id, "A").id, marker(chief, id, "B").id)
  _ = chief.send(Server.markers.rename(id, a, Edit.of("A", "Spare")))
  _ = chief.send(Server.markers.rename(id, b, Edit.of("B", "A")))
  _ = chief.send(Server.markers.rename(id, a, Edit.of("Spare", "B")))
  wait(15s)
}

test "whatever was done to the form, it saves the markers that it reads back" (touches: Touches) {
  set_time_limit(5m)
  play(() => {
    mine = open_mine(["BM", "A", "B"])
    tab = open_report_form(mine.ann, mine.id)
    fill_in_report(tab, "BM", "A", "1700")
    for touch in touches + [Touch.save] {
      match touch {
        :enter_word(end, word) => tab.type(end.label, word.text)
        :press(end, key) => tab.press_in(end.label, key.name)
        :pick(end) => for key in ["down", "enter"] { tab.press_in(end.label, key) }
        :swap_names => swap_names(mine)
        :save => {
          (sentence, count) = (read_back(tab), mine.readings().size)
          tab.click("Save reading")
          survey = mine.ann.send(Server.surveys.get(mine.id))
          if sentence != how_to_sign {
            saved = survey.readings.get(count) else panic("nothing was saved for {sentence}")
            (from, to) = (survey.markers[saved.from].name, survey.markers[saved.to].name)
            expect sentence == "{to} is 1.700 m above {from}."
          }

          tab.type("Difference (mm)", "1700")
        }
      }

      if tab.count(css("dialog")) == 0 { return }  // Escape has closed it.
    }
  })
}

test "a difference in meters, or a marker that isn't listed, is refused at its field" {
  play(() => {
    mine = open_mine()
    tab = open_report_form(mine.ann, mine.id)
    (to, difference) = each(
      ("A", "1.250"),
      ("A", "1,25"),
      ("A", "1.000"),
      ("A", "10000001"),
      ("Z", "5"),
      ("BM", "0"),
    )
    fill_in_report(tab, "BM", to, difference)
    tab.click("Save reading")
    expect tab.count(css(".field .field-error")) == 1 and mine.record().is_empty()
    expect tab.value("Difference (mm)") == difference
  })
}

test "a reading can be reported with a distance, which its row, its panel and the file give" {
  play(() => {
    mine = open_mine()
    tab = open_report_form(mine.ann, mine.id)
    for distance in ["1", "10,000", ""] {
      fill_in_report(tab, "BM", "A", "7")
      if not distance.is_empty() { tab.type("Distance (m)", distance) }
      tab.click("Save reading")
    }

    tab.click("Done")
    expect cells(tab, 5).reversed() == ["1", "10,000", "—"]
    expect downloaded(mine, "readings").map(row => Text(row.cut_last(',').1 else "?"))
      == ["Distance (m)", "1", "10000", ""]
    for (number, words) in [(2, "It was run over 10,000 m."), (3, "It has no distance.")] {
      tab.visit("/surveys/{mine.id}/readings/{number}")
      expect tab.is_visible(words)
    }
  })
}

test "a distance that isn't whole meters from 1 to 10,000 is refused at its field" {
  play(() => {
    mine = open_mine()
    tab = open_report_form(mine.ann, mine.id)
    fill_in_report(tab, "BM", "A", "7")
    tab.type("Distance (m)", each("0", "-5", "12.5", "10,001"))
    tab.click("Save reading")
    expect tab.count(css(".field .field-error")) == 1 and mine.record().is_empty()
  })
}

test "a crew whose form was open before there was a rate is asked for the distance" {
  play(() => {
    mine = open_mine()
    tab = open_report_form(mine.ann, mine.id)
    fill_in_report(tab, "BM", "A", "7")
    _ = mine.chief.send(mine.rating(12))
    wait(each(0s, 15s))
    tab.click("Save reading")
    expect tab.count(css(".field .field-error")) == 1 and mine.record().is_empty()
    tab.type("Distance (m)", "80")
    tab.click("Save reading")
    expect mine.readings().map(it => (it.difference, it.distance)) == [(7, some(80))]
  })
}

test "a crew is told its loop's own allowance" {
  play(() => {
    mine = rated_mine()
    (distance, back, outcome) = each(
      (100, "-1205", "closes, at −5 mm, with 5 mm allowed"),
      (100, "-1206", "fails, at −6 mm, with 5 mm allowed"),
      (10, "-1203", "closes, at −3 mm, with 3 mm allowed"),
      (10, "-1204", "fails, at −4 mm, with 3 mm allowed"),
    )
    mine.ann_reports("BM", "A", 1200, distance: Distance.of(distance))
    tab = open_report_form(mine.ann, mine.id)
    fill_in_report(tab, "A", "BM", back)
    tab.type("Distance (m)", "{distance}")
    tab.click("Save reading")
    expect tab.is_visible("Reading 2 is saved. Its loop {outcome}.")
  })
}

test "a marker is picked from the list by part of its name" {
  play(() => {
    mine = open_mine(["BM", "Ramp 10", "Ramp 1"])
    tab = open_report_form(mine.ann, mine.id)
    fill_in_report(tab, "BM", "", "0")
    tab.type("To", "ramp")
    expect tab.texts(css("[role=option]")) == ["Ramp 1", "Ramp 10"]
    tab.click(css("[role=option]", text: "Ramp 10"))
    expect tab.is_visible("Ramp 10 is level with BM.")
    tab.click("Save reading")
    expect mine.record() == ["1: 0>1 0, Day shift, ann"]
  })
}

test "a chief who has no crews is sent to form one" {
  play(() => {
    chief = signed_in("chief")
    tab = open_report_form(chief, start_survey(chief, ["BM", "A"]))
    tab.click("Form a crew")
    expect tab.address() == "/people"
  })
}

test "a chief enters a crew's field book, and the crew stays chosen" {
  play(() => {
    mine = open_mine()
    tab = open_report_form(mine.chief, mine.id)
    tab.type(css("dialog select"), "Night shift")
    for (from, to) in [("BM", "A"), ("A", "B")] {
      fill_in_report(tab, from, to, "7")
      tab.click("Save reading")
    }

    expect mine.readings().map(reading => reading.crew) == ["Night shift", "Night shift"]
  })
}

test "a reading is saved once, whatever the network does" {
  play(() => {
    mine = open_mine()
    tab = open_report_form(mine.ann, mine.id)
    fill_in_report(tab, "BM", "A", "7")
    tab.set_network(each(:lost_request(1), :lost_reply(1), :repeat(5s)))
    tab.click("Save reading")
    wait(45s)
    expect mine.record() == ["1: 0>1 7, Day shift, ann"] and tab.value("From") == "A"
  })
}

test "a reading that's being typed isn't lost if the survey is locked meanwhile" {
  play(() => {
    mine = open_mine()
    tab = open_report_form(mine.ann, mine.id)
    fill_in_report(tab, "BM", "A", "7")
    mine.chief.send(locking(mine.chief, mine.id))
    wait(15s)
    tab.click("Save reading")
    expect tab.is_visible("North ramp is locked. A chief surveyor can unlock it.")
    expect tab.value("Difference (mm)") == "7"
  })
}
