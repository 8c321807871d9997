// How page tests read the page, open a finalist and fetch the CSV.
import csv
import test_tabs { BrowserTab, css }

pub fn heading(tab: BrowserTab) -> Text { tab.texts(css("#results-title"))[0] }

// The line that counts the finalists.
pub fn status(tab: BrowserTab) -> Text {
  [text] = tab.texts(css(".tally")) else panic("the page has one tally")
  text
}

// The codes of each finalist that's listed.
pub fn offered(tab: BrowserTab) -> List<Text> { tab.texts(css(".finalist .codes")) }

// `name` is its rank, such as "3", or its codes, such as "CON-V00 → CON-V09".
pub fn open_finalist(tab: BrowserTab, name: Str) {
  tab.click(css(".finalist .rank, .finalist .codes", text: name))
}

// What the part of the page that `selector` picks gives for each of these labels.
pub fn labeled(tab: BrowserTab, selector: Str, labels: [Text]) -> List<Text> {
  (terms, values) = (tab.texts(css("{selector} dt")), tab.texts(css("{selector} dd")))
  labels.map(label => values[terms.find(label) else panic("{selector} has no {label}")])
}

// A line of the CSV, as it was written.
pub data SavedRow {
  period: Text,
  linked: Text,
  unit: Text,
  edition: Text,
  published: Text,
  rescaled_by: Text,
  change: Text,
  seam: Text,
  lowest: Text,
  highest: Text,
}

SavedRow is csv.Csv

pub fn SavedRow.band(self) -> List<Text> { [@lowest, @highest] }

// `lines` starts with the header, and `rows` leaves it out.
pub data SavedFile { name: Text, lines: List<Text>, rows: List<SavedRow> }

pub fn download(tab: BrowserTab) -> SavedFile {
  tab.click("Download CSV")
  file = tab.downloads().last() else panic("a file was saved")
  text = file.text()
  rows = csv.decode<SavedRow>(text, ',') catch e { panic("the CSV can't be read: {e}") }
  SavedFile { name: file.name, lines: text.lines().map(line => Text(line)), rows }
}

pub fn SavedFile.row(self, period: Str) -> SavedRow {
  @rows.first_where(row => row.period == period) else panic("the CSV has no row for {period}")
}
