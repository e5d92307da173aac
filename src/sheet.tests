import test_tabs { css }
import server/scenarios { TestClient, anonymous }
import ./campaign { Campaign, add_household, miss, play_campaign }
import ./draws
import ./interviews { interview, saying }

with scenarios

// Downloads the spreadsheet, and leaves out its quotes.
fn sheet_lines(office: TestClient) -> List<Text> {
  office.get("/answers.csv").body.lines().map(line => line.replace(`"`, ""))
}

// Returns one column of the spreadsheet, whose first few have no commas in them.
pub fn sheet_column(office: TestClient, heading: Str) -> List<Text> {
  rows = sheet_lines(office).map(line => line.split(',').list().map(cell => Text(cell)))
  column = rows[0].find(Text(heading)) else panic("the spreadsheet has no such column")
  rows[1..].map(row => copy row[column])
}

// Returns the start of the spreadsheet's only row.
pub fn sheet_row(office: TestClient) -> List<Text> {
  ["Adults", "Missed visits", "Return visit"].flat_map(heading => sheet_column(office, heading))
}

test "the spreadsheet has a row for each interview, and is only for coordinators" {
  play_campaign((Campaign { office, asha, okhla, b14, .. }) => {
    _ = add_household(asha, okhla, "B-15")
    miss(asha, b14, 1, :morning)
    interview(asha, b14, saying(:garbage, "=1+1"))
    lines = sheet_lines(office)
    expect lines.size == 2 and lines[0].contains("Area,Adults,Missed visits,Return visit,What puts")
    expect lines[1]
      == "Okhla,3,1,Yes,Burning garbage,Never,Under an hour,Never,LPG or piped gas,Collect garbage and stop the burning,'=1+1"
    expect asha.get("/answers.csv").status() == 403
    expect anonymous().get("/answers.csv").status() == 401
  })
}

test "the download comes with a warning not to pass it to volunteers" with test_tabs {
  play_campaign((Campaign { office, .. }) => {
    expect office.open_tab("/answers").texts(css("a[download] + p"))
      == ["A team could tell whose answers are whose, so don't pass the spreadsheet to volunteers."]
  })
}

test "a row counts every adult and every missed visit" {
  play_campaign((Campaign { office, asha, b14, .. }) => {
    miss(asha, b14, 1, :morning)
    _ = asha.send(Server.draws.draw(b14, List.filled_by(20, i => "Lodger {i}")))
    miss(asha, b14, 1, :afternoon)
    interview(asha, b14)
    expect sheet_lines(office)[1].starts_with("Okhla,20,2,")
  })
}
