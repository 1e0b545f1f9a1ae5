import ./book { Book }
import ./parse { Source }

// Reads lines that happened on one day, at a cafe with three prices.
pub fn book_of(lines: Str) -> Book {
  text = """
    hourly Regular 20
    package Promo 50 3h
    package Night 80 8h 22:00-06:00
    date 2027-01-08
    {lines.replace("; ", "\n")}
    """
  parse.read_book([Source { name: "day", text }])
}
