// The answers as a spreadsheet, for coordinators. It has no column for addresses or nicknames, but
// a team could tell its rows apart. It has the number of adults, which is needed to weight each
// answer.
import csv
import server/backend { Staff }
import server/http { Request }
import server/sheets
import ../share/questions { Question }
import ./results { Answered }
import ./state { database }

pub fn download(staff: Staff, request: Request) -> http.Response {
  database.read(request, db => {
    var sheet = csv.Writer.for_people(',', [:words])
    sheet.write_row(headings())
    for answered in results.all_answered(db, staff) { sheet.write_row(row_for(answered)) }
    sheets.download("answers.csv", sheet)
  })
}

fn headings() -> List<Text> {
  var row: List<Text> = ["Area", "Adults", "Missed visits", "Return visit"]
  for question in Question.all { row.push(question.english) }
  row.push("Comment")
  row
}

fn row_for(answered: Answered) -> List<Text> {
  Answered { listed, interview } = answered
  var row: List<Text> = [listed.area_name, "{answered.adult_count()}", "{listed.home.misses.size}"]
  row.push(if listed.home.took_return_visit() { "Yes" } else { "No" })
  for answer in interview.answers { row.push(answer.choice.english) }
  row.push(interview.comment)
  row
}
