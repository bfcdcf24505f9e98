// A library's questionnaire as a spreadsheet.
import csv
import extra/text_order
import server/backend { User }
import ./answers { Row }
import ./holdings { Choice }
import ./state { State }

table word_for(choice: Choice) -> Str {
  :keep            => "Keep"
  :wish_to_discard => "Wish to discard"
  :not_held        => "Don't hold"
}

// Gives a CSV file with a row for each title. Only this year's answers are under Answer, so loading
// it as it is renews no promise.
export query worksheet(user: User, db: State) -> Text {
  var rows = answers.list(user, db)
  text_order.sort_by(edit rows, row => row.question.title)

  var sheet = csv.Writer.for_people(',', [:words])
  sheet.write_row(["Title", "ISSN", "Meters", "Answer", "Earlier answer", "Status"])
  for row in rows {
    sheet.write_cell(row.question.title)
    sheet.write_cell(row.question.issn else "")
    sheet.write_cell("{row.question.length}")
    sheet.write_cell(if row.question.choice is some(choice) { word_for(choice) } else { "" })
    sheet.write_cell(earlier_answer(row))
    sheet.write_cell(status(row))
    sheet.end_row()
  }

  sheet.take_text()
}

fn earlier_answer(row: Row) -> Text {
  earlier = row.earlier else return ""
  when: Text = if earlier.year == row.question.year {
    "before it was renamed"
  } else {
    "in {earlier.year}"
  }

  "{word_for(earlier.choice)}, {when}"
}

fn status(row: Row) -> Text {
  if row.discarded_as is some(label) { return "discarded as {label.text()}" }
  if row.position is :discarded | :missing | :left { return row.position.name }
  if row.is_bound { "bound" } else { "" }
}
