// How a scene opens a survey's panels and forms, and reads its tables.
import test_tabs { BrowserTab, css }
import server/scenarios { TestClient }
import ./mines { Mine, marker }

pub fn open_reading(client: TestClient, mine: Mine, number: Int) -> BrowserTab {
  client.open_tab("/surveys/{mine.id}/readings/{number}")
}

pub fn open_marker(client: TestClient, mine: Mine, name: Str) -> BrowserTab {
  client.open_tab("/surveys/{mine.id}/markers/{marker(client, mine.id, name).id}")
}

pub fn open_report_form(client: TestClient, survey_id: Str) -> BrowserTab {
  tab = client.open_tab("/surveys/{survey_id}/readings")
  tab.click("Report a reading")
  tab
}

pub fn fill_in_report(tab: BrowserTab, from: Str, to: Str, difference: Str) {
  tab.type("From", from)
  tab.type("To", to)
  tab.type("Difference (mm)", difference)
}

pub fn open_distance_form(client: TestClient, mine: Mine, number: Int) -> BrowserTab {
  tab = open_reading(client, mine, number)
  tab.click("Correct distance")
  tab
}

// The form that sets aside all of a marker's readings.
pub fn open_disturbed_form(client: TestClient, mine: Mine, name: Str) -> BrowserTab {
  tab = open_marker(client, mine, name)
  tab.click("Set aside its readings")
  tab
}

// The cells of a table's column, which counts from 1.
pub fn cells(tab: BrowserTab, column: Int) -> List<Text> {
  tab.texts(css("tbody td:nth-child({column})"))
}
