// What a reading's panel says that it should have been.
import test_tabs { css }
import server/scenarios { wait }
import ../share/measures { Difference }
import ../share/survey { Reading }
import ./main { play }
import ./testing/mines {
  Mine, deciding, downloaded, mine_with_blunder, mine_with_two_loops, open_mine,
}
import ./testing/screens { open_reading }

with scenarios, test_tabs

fn assessment_of(mine: Mine, number: Int) -> Text {
  open_reading(mine.bo, mine, number).texts(css(".panel-heading .badge, .assessment")).join(": ")
}

const may_be_wrong =
  "Checked: It's in a loop that closes, so it isn't a suspect, but it may still be wrong."

test "a reading with the wrong sign is pointed out, and can be measured again" {
  play(() => {
    mine = mine_with_blunder(-300)
    tab = open_reading(mine.ann, mine, 2)
    expect tab.is_visible(
      "Its loops would close if it had the other sign. Was it entered backward?"
    )
    tab.click("Measure again")
    tab.type("Difference (mm)", "300")
    tab.click("Save reading")
    expect mine.readings()[4] is Reading { from: 1, to: 2, difference: 300, .. }
  })
}

test "a reading that a long loop clears and a short one doesn't may still be wrong" {
  play(() => {
    mine = mine_with_two_loops()
    expect mine.bo.open_tab("/surveys/{mine.id}").texts(css(".suspects .reading-number")) == ["4"]
    expect assessment_of(mine, 4)
      == "Suspect: Its loop would close if it were between −1,205 and −1,195 mm."
    expect assessment_of(mine, 1)
      == "{may_be_wrong} Its loops would close if it were between +1,185 and +1,195 mm."
    expect assessment_of(mine, 2) == "Checked: Every loop that it's in closes."
    expect open_reading(mine.bo, mine, 1).texts(css(".its-loops small"))
      == ["5 mm allowed", "12 mm allowed"]
    expect downloaded(mine, "heights")[2..] == ["A,101.200,In doubt", "B,101.700,In doubt"]
  })
}

test "a reading's range has to suit each of its loops' allowances, and it may have none" {
  play(() => {
    no_range = "No one value would close all of its loops, so another reading is wrong."
    (mine, words) = match each(0..3) {
      0 => (
        mine_with_two_loops(-1670, -1180),
        "Suspect: Its loops would close if it were between +1,175 and +1,182 mm.",
      )
      1 => (mine_with_two_loops(-1670, -1190), "Suspect: {no_range}")
      else => (mine_with_two_loops(-1700, -1180), "{may_be_wrong} {no_range}")
    }

    expect assessment_of(mine, 1) == words
    suspects = mine.bo.open_tab("/surveys/{mine.id}").texts(css(".suspects .reading-number"))
    expect (suspects[0] == "1") == words.starts_with("Suspect")
  })
}

test "a checked reading gives its range even if the other sign is in that" {
  play(() => {
    mine = open_mine()
    for difference in [2, 0, -4] {
      mine.ann_reports("BM", "A", Difference.of(difference) else never)
    }

    expect assessment_of(mine, 1)
      == "{may_be_wrong} Its loops would close if it were between −5 and +1 mm."
  })
}

test "with no error allowed, a suspect is given one figure, and its forms forecast the heights" {
  play(() => {
    mine = open_mine(["BM", "A"])
    mine.set_up(setup => { setup.allowed_error = 0 })
    mine.ann_reports("BM", "A", 1200)
    mine.ann_reports("BM", "A", 1201)
    tab = open_reading(mine.ann, mine, 2)
    expect tab.is_visible("Its loop would close if it were +1,200 mm.")
    tab.click("Set aside")
    expect tab.texts(css(".effect")) == ["No height would change."]
    tab.click("Cancel")

    for number in [1, 2] { mine.ann.send(deciding(mine, number, :set_aside)) }
    wait(15s)
    tab.click("Put back")
    expect tab.texts(css(".effect")) == ["1 marker would get a height."]
  })
}
