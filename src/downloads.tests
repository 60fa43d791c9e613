import test_tabs { css }
import server/scenarios { anonymous }
import ./main { play }
import ./testing/accounts { joined }
import ./testing/mines { deciding, downloaded, mine_with_two_loops, open_mine }

with scenarios

test "the files have every marker and reading, with no height for a marker that's cut off" {
  play(() => {
    mine = open_mine(["BM", "A", "=B"])
    mine.ann_reports("A", "BM", 100_050)
    mine.bo_reports("A", "=B", -7)
    mine.chief.send(deciding(mine, 2, :set_aside))
    expect downloaded(mine, "heights") == [
      "Marker,Height (m),Status",
      "BM,100.000,Known",
      "A,-0.050,Unchecked",
      "'=B,,Not connected",
    ]

    lines = downloaded(mine, "readings")
    expect lines.size == 3 and lines[1].starts_with("1,A,BM,100050,Unchecked,Day shift,ann,")
    expect lines[2].starts_with("2,A,'=B,-7,Set aside,Night shift,bo,")
    expect lines[2].ends_with(",,Staff was misread,")
  })
}

test "the Loops screen's file has a row for each loop, in number order" with test_tabs {
  play(() => {
    mine = mine_with_two_loops()
    tab = mine.ann.open_tab("/surveys/{mine.id}/loops")
    expect tab.attribute(css("a[download]"), "href") == "/downloads/{mine.id}/loops.csv"
    heading = "Loop,Readings,Length (m),Missing distances,Adds up to (mm),Allowance (mm),Result"
    expect downloaded(mine, "loops") == [heading, "3,3,1000,0,10,12,Closes", "4,2,200,0,10,5,Fails"]

    for number in [3, 4] { mine.ann.send(deciding(mine, number, :set_aside)) }
    expect downloaded(mine, "loops") == [heading]
  })
}

test "a stranger can't download any file" {
  play(() => {
    address = "/downloads/{open_mine().id}/{each("heights", "readings", "loops")}.csv"
    expect anonymous().get(address).status() == 401 and joined("mal").get(address).status() == 403
  })
}
