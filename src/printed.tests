// Reads the figures back out of a printed report.
import ./helpers { book_of, report_for }

pub fn report_of(entries: [Text], small: Int = 0) -> Text {
  report_for(book_of(entries.join("; ")), small)
}

// Returns the words of each row of one of the report's tables.
pub fn rows_of(text: Str, title: Str) -> List<List<Text>> {
  section = text.split_text("\n\n").first_where(each => each.starts_with(title))
    else panic("the report has that table")
  section.lines()[2..].map(line => line.words().map(word => Text(word.trim_suffix(","))))
}

// Reads a length such as "2h05m".
pub fn minutes_of(word: Str) -> Int {
  (before, after) = word.trim_suffix("m").cut('h')
  number = before.to_int() else panic("it's a length")
  rest = after else return number
  number * 60 + if rest.is_empty() { 0 } else { rest.to_int() else panic("it's a length") }
}

// One visit's figures, as they're printed in the list of visits.
pub data Printed {
  brought: Int = 0,
  bought: Int = 0,
  used: Int = 0,
  unpaid: Int = 0,
  owed: Int = 0,
  lapsed: Int = 0,
}

pub fn printed_visits(text: Str) -> List<Printed> {
  var visits = List<Printed>(), figures = Printed {}
  for row in rows_of(text, "VISITS") {
    for i, word in row {
      if word == "(or" or word == "nothing" { break }
      match word[..] {
        "Regular" | "Promo" | "Night" => figures.bought += minutes_of(row[i + 1])
        "brought" => figures.brought += minutes_of(row[i + 1])
        "used" => figures.used += minutes_of(row[i + 1])
        "unpaid" => figures.unpaid = minutes_of(row[i - 1])
        "owed" => figures.owed = minutes_of(row[i - 1])
        "lapsed" => figures.lapsed = minutes_of(row[i - 1])
        else => {}
      }
    }

    if row[0] == "=" { visits.push(replace(edit figures, Printed {})) }
  }

  visits
}

// Adds up the lengths in a table's rows that begin with `label`.
pub fn minutes_listed(text: Str, title: Str, label: Str) -> Int {
  rows_of(text, title).filter(row => row[0] == label).sum(row => {
    length =
      row.first_where(word => word[0].is_digit() and (word.ends_with("h") or word.ends_with("m")))
    minutes_of(length else panic("each row has a length"))
  })
}

// Reads the worth at the end of a row of UNPAID USE.
pub fn cents_of(row: [Text]) -> Int {
  row[row.size - 1].replace(".", "").to_int() else panic("the cafe has an hourly rate")
}
