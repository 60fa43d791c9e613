// README.md's example, from an empty server to a wrong reading that's set aside.
import test_tabs { BrowserTab, css, open_tab }
import server/scenarios
import ./main { play }
import ./testing/accounts { sign_in_by_form }
import ./testing/screens { cells, fill_in_report }

with scenarios, test_tabs

fn verdict(tab: BrowserTab) -> List<Text> { tab.texts(css(".verdict > *")) }

test "a chief forms a crew, finds its wrong reading, and sets that aside" {
  play(() => {
    tab = open_tab("/")
    sign_in_by_form(tab, "chief", "a-password")
    tab.click("Crews")
    tab.type("New crew", "Day shift")
    tab.click("Form crew")

    tab.click("Surveys")
    tab.click("New survey")
    tab.type("Name", "North ramp")
    tab.type("Known marker", "BM")
    tab.type("Known height (m)", "100.000")
    tab.type("Allowed error (mm)", "5")
    tab.click("Start survey")
    tab.type("New markers", "A, B, C")
    tab.click("Add markers")

    tab.click("Report a reading")
    for (from, to, difference) in [
      ("BM", "A", "1200"), ("A", "B", "530"), ("B", "BM", "-1701"), ("B", "A", "-498"),
    ] {
      fill_in_report(tab, from, to, difference)
      tab.click("Save reading")
    }

    tab.click("Done")
    tab.click("Overview")
    expect verdict(tab)[0] == "2 of 2 loops fail"
    expect tab.texts(css(".suspects .reading-number")) == ["2", "1", "3", "4"]
    tab.click(css(".suspects a", text: "A → B"))
    expect tab.is_visible("Its loops would close if it were between +496 and +503 mm.")

    tab.click("Set aside")
    tab.type("Reason", "Staff was misread")
    tab.click("Set aside reading")
    tab.click("Loops")
    expect [1, 5, 7].flat_map(column => cells(tab, column)) == ["Loop 4", "+3", "Closes"]
    tab.click("Markers")
    expect cells(tab, 2) == ["100.000", "101.200", "101.701", "—"]
    expect cells(tab, 4) == ["Known", "Checked", "Checked", "Not connected"]
    tab.click("Overview")
    expect verdict(tab)
      == ["The only loop closes", "Every reading that's in use is in a loop that closes."]

    tab.click("Report a reading")
    fill_in_report(tab, "B", "C", "300")
    tab.click("Save reading")
    tab.click("Done")
    expect verdict(tab)
      == ["The only loop closes", "No loop checks 1 reading yet, so a mistake there wouldn't show."]
  })
}
