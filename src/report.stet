// Writes the closing report.
import unicode { Align }
import ./book { Book }
import ./shifts

// Every name that the owner typed goes through a table, which makes it safe for a terminal.
fn indented_table(rows: [List<Text>], alignments: [Align]) -> Text {
  unicode.format_table(rows, alignments).lines().map(line => "  {line}\n").join("")
}

fn cash_section(book: Book, slack: Int) -> Text {
  takings = shifts.takings(book.shifts, book.payments, slack)
  var rows: List<List<Text>> = [["Shift", "Attendant", "Payments", "Cash"]]
  for row, taken in takings {
    if book.shifts.get(row) is some(shift) {
      rows.push(["{shift.span}", shift.attendant, "{taken.payments}", "{taken.cash}"])
    } else if taken.payments > 0 {
      rows.push(["Outside any shift", "", "{taken.payments}", "{taken.cash}"])
    }
  }

  count = takings.sum(taken => taken.payments)
  rows.push(["Total", "", "{count}", "{takings.sum(taken => taken.cash)}"])
  "CASH EXPECTED\n" + indented_table(rows, [:left, :left, :right, :right])
}

pub fn closing_report(book: Book, slack: Int) -> Text { cash_section(book, slack) }
