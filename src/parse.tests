import ./clock { Hours }

fn read_text(text: Str) -> Book { read_book([Source { name: "f", text }]) }

// The lines come after a price list and a date, so the first of them is line 3.
fn mistakes_in(lines: Str) -> List<Text> {
  _ = read_text("hourly Regular 20\ndate 1970-01-01\n{lines}") catch e { return e.messages }
  []
}

test "reads every kind of line, in any order" {
  text = """
    \u{feff}# Thursday
    date 1970-01-01\r
    timer 23:30-0:30 #3 Jun  Reyes # fell asleep
    Timer 9:00-10:00 PC1
    paid 23:25 #3 80 night
    paid 9:05 pc1 12.50
    outage 14:00-14:30
    shift 8:00-16:00 Ana Cruz

    hourly Regular 20
    package Night 80 8h 22:00-6:00
    """
  night = Hours { opens: 1320, closes: 360 }
  expect read_text(text) == Book {
    offers: [
      Offer { name: "Regular", price: 20, kind: :hourly },
      Offer { name: "Night", price: 80, kind: :package(480), hours: night },
    ],
    payments: [
      Payment { at: 545, seat: "PC1", amount: 12.50 },
      Payment { at: 1405, seat: "#3", amount: 80, offer: 1 },
    ],
    sessions: [
      Session { span: Span { from: 540, until: 600 }, seat: "PC1" },
      Session { span: Span { from: 1410, until: 1470 }, seat: "#3", customer: "Jun Reyes" },
    ],
    shifts: [Shift { span: Span { from: 480, until: 960 }, attendant: "Ana Cruz" }],
    outages: [Span { from: 840, until: 870 }],
  }
}

test "a comment that begins with a digit isn't a customer's name" {
  book = read_text("hourly Regular 20\ndate 2027-01-08\ntimer 9:32-10:02 PC2 #2nd seat")
  expect book.sessions[0].customer is none
}

test "a comment at the end of a line changes nothing, whatever it says" (number: u8?, words: Text) {
  line = each(
    "hourly Cheap 10",
    "package Promo 50 3h",
    "date 2027-01-09",
    "shift 8:00-16:00 Ana",
    "paid 9:00 #3 20",
    "timer 9:00-10:00 #3",
    "timer 9:00-10:00 PC1 Jun",
    "outage 9:00-10:00",
    "owed 2027-01-07 9:00 #3 1h any Jun",
    "keep 30",
    "",
  )

  text = "hourly Regular 20\ndate 2027-01-08\n{line}"
  comment = (number.map(digits => "{digits}") else "") + words.replace("\n", " ")
  expect read_text("{text} #{comment}") == read_text(text)
}

test "lists every mistake, in order of line" {
  expect mistakes_in("paid 9:00 PC1 20 Gold\npayed 9:00 PC1 20\npaid 9:00 20\ntimer 9-10 PC1") == [
    "f:3: the price list has no 'Gold'",
    "f:4: 'payed' isn't one of hourly, package, date, shift, paid, timer, outage, owed, keep",
    "f:5: expected: paid TIME SEAT AMOUNT [RATE-OR-PACKAGE]",
    "f:6: '9' isn't a time from 0:00 to 23:59",
  ]
}

test "refuses a price list that makes no sense" {
  expect mistakes_in("hourly regular 15") == ["f:3: the price list already has 'regular'"]
  expect mistakes_in("package N 80 9h 22:00-6:00") == ["f:3: the package is longer than its hours"]
  expect mistakes_in("package N 0.01 61m") == ["f:3: that's less than 0.01 an hour"]
  expect read_text("") fails Mistakes { .. }
}

test "refuses overlaps, but not ranges that touch or are on different seats" {
  expect mistakes_in("timer 9:00-12:00 A\ntimer 9:30-10:00 a\ntimer 11:00-13:00 A")
    == ["f:4: this overlaps the timer for A at f:3", "f:5: this overlaps the timer for A at f:3"]
  expect mistakes_in("shift 16:00-9:00 Ben\ndate 1970-01-02\nshift 8:00-16:00 Ana")
    == ["f:5: this overlaps the shift at f:3"]
  expect mistakes_in("outage 9:00-9:30\noutage 9:29-9:40")
    == ["f:4: this overlaps the outage at f:3"]
  expect mistakes_in("timer 9:00-10:00 A\ntimer 10:00-11:00 A\ntimer 9:00-11:00 B").is_empty()
}

test "each file needs its own date, and a missing or bad one is reported once" {
  expect mistakes_in("timer 9:00-10:00 A\ndate tomorrow\ntimer 9:00-10:00 A")
    == ["f:4: 'tomorrow' isn't a date like 2027-01-08"]

  sources = [
    Source { name: "a", text: "hourly Regular 20\ndate 2027-01-08" },
    Source { name: "b", text: "paid 9:00 A 20\npaid 9:30 A 20" },
  ]
  expect read_book(sources) fails Mistakes {
    messages: ["b:1: a line such as 'date 2027-01-08' has to come before this one"],
  }
}

test "payments that differ only in the price they name are in a fixed order" {
  start = "hourly Regular 20\ndate 2027-01-08"
  expect read_text("{start}\npaid 5:01 A 80\npaid 5:01 A 80 Regular")
    == read_text("{start}\npaid 5:01 A 80 Regular\npaid 5:01 A 80")
}

test "refuses a price or a date that has too few words" {
  expect mistakes_in("hourly Cheap\npackage Promo 50\ndate") == [
    "f:3: expected: hourly NAME PRICE [FROM-UNTIL]",
    "f:4: expected: package NAME PRICE LENGTH [FROM-UNTIL]",
    "f:5: expected: date YYYY-MM-DD",
  ]
}

type Hour = Int where 0 <= it <= 11
type FewHours = Int where 1 <= it <= 4

// The proofs rely on this. A Book checks it too, but by a panic.
test "ranges in any order are refused just when two of them overlap" (
  ranges: [(Hour, FewHours); 4],
) {
  (keyword, rest) = each(("shift", "Ana"), ("outage", ""), ("timer", "A"))
  lines = ranges.map(((from, hours)) => "{keyword} {from}:00-{from + hours}:00 {rest}")
  var has_overlap = false
  for hour in 0..24 {
    if ranges.count(((from, hours)) => from <= hour < from + hours) > 1 { has_overlap = true }
  }

  expect mistakes_in(lines.join("\n")).is_empty() == not has_overlap
}

test "reads owed lines, which need no date line" {
  text = """
    owed 1970-01-02 2:00 #3 16h 22:00-06:00 Jun  Reyes
    Owed 1970-01-01 19:25 PC1 1h05m ANY jun reyes
    hourly Regular 20
    """
  night = Hours { opens: 1320, closes: 360 }
  customer = "Jun Reyes"
  expect read_text(text).owed_lines == [
    OwedLine { at: 1165, seat: "PC1", credit: Credit { minutes: 65 }, customer },
    OwedLine { at: 1560, seat: "#3", credit: Credit { minutes: 960, hours: night }, customer },
  ]
}

test "an owed line doesn't set or change the date" {
  owed = "owed 1970-01-05 2:00 A 1h any Jun\npaid 9:00 A 20"
  expect read_text("hourly Regular 20\ndate 1970-01-01\n{owed}").payments[0].at == 540
  expect read_text("hourly Regular 20\n{owed}") fails Mistakes {
    messages: ["f:3: a line such as 'date 2027-01-08' has to come before this one"],
  }
}

test "refuses an owed line with no name, or with a word that it can't read" {
  (rest, message) = each(
    ("2027-01-08 2:00 A 1h any", "expected: {Keyword.owed.form}"),
    ("2027-01-08 2:00 A 1h any # Jun", "expected: {Keyword.owed.form}"),
    ("2027-02-30 2:00 A 1h any Jun", "'2027-02-30' isn't a date like 2027-01-08"),
    ("2027-01-08 24:00 A 1h any Jun", "'24:00' isn't a time from 0:00 to 23:59"),
    ("2027-01-08 2:00 A 0m any Jun", "'0m' isn't a length like 3h, 45m or 1h30m"),
    ("2027-01-08 2:00 A 1h Mia Cruz", "'Mia' isn't 'any', or part of a day like 22:00-06:00"),
  )

  expect mistakes_in("owed {rest}") == ["f:3: {message}"]
}

test "refuses owed lines whose total would overflow" {
  line = "owed 2027-01-08 2:00 A 1000000000000000h any Jun"
  expect mistakes_in("{line}\n{line}") == ["f:4: that's more time than can be added up"]
}

test "refuses an owed line if a timer on its seat ends at its time, whoever's it is" {
  owed = "owed 1970-01-02 2:00 pc1 4h any Jun"
  expect mistakes_in("{owed}\ntimer 22:00-2:00 PC1 {each("Jun", "Mia", "")}")
    == ["f:3: this time may be counted twice, since the timer at f:4 ends then"]

  other = each(
    "timer 22:00-2:01 PC1 Jun",
    "timer 22:00-2:00 PC2 Jun",
    "timer 1:00-2:00 PC1 Jun",
    "date 1970-01-02\ntimer 2:00-3:00 PC1 Jun",
    "outage 22:00-2:00",
  )

  expect mistakes_in("{owed}\n{other}").is_empty()
}

test "only one file can have owed lines" {
  owed = "owed 2027-01-08 2:00 A 4h any Jun\nowed 2027-01-08 3:00 B 1h any Mia"
  sources = [
    Source { name: "a", text: "hourly Regular 20\n# owed 2027-01-07 2:00 A 4h any" },
    Source { name: "b", text: owed },
    Source { name: "c", text: owed },
  ]

  expect read_book(sources[..2]).owed_lines.size == 2
  expect read_book(sources) fails Mistakes {
    messages: [
      "c:1: this time may be counted twice, since b has owed lines too",
      "c:2: this time may be counted twice, since b has owed lines too",
    ],
  }
}

test "there can be one keep line, of 1 to 9999 days, which needs no date" {
  days = each(1, 30, 9999)
  expect read_text("keep {days}\nhourly Regular 20").keep == days
  expect mistakes_in("keep {days}\nKeep {days}") == ["f:4: there's already a keep line"]
  expect mistakes_in(each("keep", "keep 30 days")) == ["f:3: expected: keep DAYS"]

  word = each("0", "10000", "-1", "1.5", "30d")
  expect mistakes_in("keep {word}") == ["f:3: '{word}' isn't a number of days from 1 to 9999"]
}
