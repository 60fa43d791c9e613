import server/scenarios { TestClient, anonymous }
import ./account { joined }
import ./decisions { deciding }
import ./main { play }
import ./readings { Mine, open_mine }

with scenarios

// The rows of the file "heights" or "readings", as Ann gets it.
pub fn downloaded(mine: Mine, name: Str) -> List<Text> { downloaded_by(mine.ann, mine.id, name) }

// The sheet may put any row's cells in quotes, and no test's need them.
pub fn downloaded_by(client: TestClient, survey_id: Str, name: Str) -> List<Text> {
  file = copy client.get("/downloads/{survey_id}/{name}.csv").body
  file.replace("\u{feff}", "").replace("\"", "").lines().map(line => Text(line.trim()))
}

test "the files have every marker and reading, with no height for a marker that's cut off" {
  play(() => {
    mine = open_mine(["BM", "A", "=B"])
    mine.ann_reports("A", "BM", 100_050)
    mine.bo_reports("A", "=B", -7)
    mine.chief.send(deciding(mine, 2, :set_aside))
    expect downloaded(mine, "heights") == [
      "Marker,Height (m),Status",
      "BM,100.000,Known",
      "A,-0.050,Unchecked",
      "'=B,,Not connected",
    ]

    lines = downloaded(mine, "readings")
    expect lines.size == 3 and lines[1].starts_with("1,A,BM,100050,Unchecked,Day shift,ann,")
    expect lines[2].starts_with("2,A,'=B,-7,Set aside,Night shift,bo,")
    expect lines[2].ends_with(",,Staff was misread,")
  })
}

test "a stranger can't download either file" {
  play(() => {
    address = "/downloads/{open_mine().id}/{each("heights", "readings")}.csv"
    expect anonymous().get(address).status() == 401 and joined("mal").get(address).status() == 403
  })
}
