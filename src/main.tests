// These tests run the real main on a simulated machine.
import file_details
import server/scenarios {
  CommandResult, check_all_or_nothing, main_host, read_file, read_file_bytes, run_command,
  start_command, write_file,
}

const price_list: Str = embed "../sample/prices.txt"
const friday: Str = embed "../sample/friday.txt"
const friday_report: Str = embed "../sample/friday.report"
const sample_saturday: Str = embed "../sample/saturday.txt"
const sample_sunday: Str = embed "../sample/sunday.txt"
const readme: Str = embed "../README.md"

fn with_tool(scene: fn()) {
  scenarios.run(main, autostart: false, files: [("prices", price_list), ("day", friday)], scene)
}

test "prints the sample's report" with scenarios {
  with_tool(() => {
    expect run_command("prices day") == CommandResult { stdout: friday_report }
  })
}

// Whether README.md has just these lines as an indented block.
fn is_shown_in_readme(text: Str) -> Bool {
  block = text.lines().map(line => if line.is_empty() { "\n" } else { "    {line}\n" }).join("")
  readme.contains("\n\n{block}\n")
}

test "README.md's example gives the report and the carry file that it shows" with scenarios {
  with_tool(() => {
    write_file("saturday", sample_saturday)
    write_file("sunday", sample_sunday)
    expect is_shown_in_readme(price_list) and is_shown_in_readme(sample_saturday)
    expect is_shown_in_readme(run_command("--carry after-saturday prices saturday").stdout)
    expect run_command("--carry after-sunday prices after-saturday sunday").exit_code == 0
    expect read_file("after-sunday") is some(carried) and is_shown_in_readme(carried)
  })
}

test "--brief leaves out only the visits" with scenarios {
  with_tool(() => {
    brief = run_command("--brief day prices").stdout
    expect brief.starts_with("UNPAID USE\n") and friday_report.ends_with(brief)
  })
}

test "--gap and --slack change what's matched" with scenarios {
  with_tool(() => {
    expect run_command("prices day --gap 3").stdout.contains("moved from PC2")
    expect not run_command("prices day --gap 2").stdout.contains("moved from PC2")
    expect run_command("prices day --slack 3").stdout.contains("= 1h unpaid")
  })
}

test "mistakes are listed, and there's no report" with scenarios {
  with_tool(() => {
    write_file("bad", "date 2027-01-08\npaid 9:00 PC1 x\noutage\n")
    stderr = "bad:2: 'x' isn't an amount like 20 or 12.50\nbad:3: expected: outage FROM-UNTIL\n"
    expect run_command("prices bad") == CommandResult { exit_code: 1, stderr }
  })
}

test "a missing file or a wrong option exits with 2" with scenarios {
  with_tool(() => {
    expect run_command("x")
      == CommandResult { exit_code: 2, stderr: "cafe-notebook: \"x\": no such file or folder\n" }
    expect run_command("").exit_code == 2
    expect run_command("prices day --slack -1").exit_code == 2
    expect run_command("--help").stdout.contains("usage")
  })
}

test "a notebook that's named twice is refused, and not counted twice" with scenarios {
  with_tool(() => {
    write_file("notebook", "date 2027-01-08\npaid 9:00 PC1 20\n")
    result = run_command("notebook prices {each("notebook", "./notebook")}")
    expect result.exit_code == 2 and result.stdout == ""
    expect result.stderr.contains("notebook is named twice")
  })
}

test "a reader that goes away ends the tool with 141" with scenarios {
  with_tool(() => {
    process = start_command("prices day")
    process.close_output()
    expect process.wait_for_exit(1m) == 141
  })
}

test "a customer's owed lines add up, and are spent with what they buy" with scenarios {
  day = """
    date 2027-01-08
    owed 2027-01-06 12:00 PC5 10m any Jun
    owed 2027-01-07 06:00 PC4 20m any JUN
    owed 2027-01-07 06:00 PC4 25m 22:00-06:00 Jun
    owed 2027-01-07 18:00 #3 30m any Mia  # from a slip
    paid 10:00 PC2 50
    timer 10:00-13:00 PC2 mia
    paid 14:00 PC1 20
    timer 14:00-16:10 PC1 Jun
    outage 15:00-15:20
    """
  stdout = """
    VISITS
      Visit  When                    Seat  What
      1 Jun  2027-01-06 12:00        PC5   brought 10m
             2027-01-07 06:00        PC4   brought 20m
             2027-01-07 06:00        PC4   brought 25m, 22:00-06:00 only
             2027-01-08 14:00        PC1   paid 20.00 for Regular 1h
             2027-01-08 14:00-16:10  PC1   used 1h50m, not counting 20m without power
                                           = 20m unpaid, 25m owed
      2 Mia  2027-01-07 18:00        #3    brought 30m
             2027-01-08 10:00        PC2   paid 50.00 for Promo 3h (or Regular 2h30m)
             2027-01-08 10:00-13:00  PC2   used 3h
                                           = 30m owed

    UNPAID USE
      Visit  When                    Seat  Time  Worth
      1 Jun  2027-01-08 15:50-16:10  PC1    20m   6.67
      Total                                 20m   6.67

    TIME STILL OWED
      Visit  Last seen         Seat  Time  Valid
      1 Jun  2027-01-08 16:10  PC1    25m  22:00-06:00 only
      2 Mia  2027-01-08 13:00  PC2    30m  any time
      Total                           55m

    TO CHECK
      None

    CASH EXPECTED
      Shift              Attendant  Payments   Cash  Unpaid use
      Outside any shift                    2  70.00         20m
      Total                                2  70.00         20m

    """
  with_tool(() => {
    write_file("day", day)
    expect run_command("prices day") == CommandResult { stdout }
  })
}

test "brought time that's too old lapses, and doesn't pay for its customer's new visit"
    with scenarios {
  carry = """
    owed 2026-12-08 06:00 PC4 25m 22:00-06:00 Ivy
    owed 2026-12-08 23:59 PC2 1h any Mia
    owed 2026-12-09 00:00 PC3 45m any Leo
    owed 2026-12-09 08:00 PC1 2h any Jun
    """
  stdout = """
    VISITS
      Visit  When                    Seat  What
      1 Ivy  2026-12-08 06:00        PC4   brought 25m, 22:00-06:00 only
                                           = 25m lapsed
      2 Mia  2026-12-08 23:59        PC2   brought 1h
                                           = 1h lapsed
      3 Leo  2026-12-09 00:00        PC3   brought 45m
                                           = 45m owed
      4 Jun  2026-12-09 08:00        PC1   brought 2h
             2027-01-08 20:00-21:30  PC1   used 1h30m
                                           = 30m owed
      5 Mia  2027-01-08 09:00-09:30  PC2   used 30m
                                           = 30m unpaid

    UNPAID USE
      Visit  When                    Seat  Time  Worth
      5 Mia  2027-01-08 09:00-09:30  PC2    30m  10.00
      Total                                 30m  10.00

    TIME STILL OWED
      Visit  Last seen         Seat   Time  Valid
      3 Leo  2026-12-09 00:00  PC3     45m  any time
      4 Jun  2027-01-08 21:30  PC1     30m  any time
      Total                          1h15m

    TIME LAPSED
      Visit  Last seen         Seat   Time  Valid
      1 Ivy  2026-12-08 06:00  PC4     25m  22:00-06:00 only
      2 Mia  2026-12-08 23:59  PC2      1h  any time
      Total                          1h25m

    TO CHECK
      None

    CASH EXPECTED
      Shift              Attendant  Payments  Cash  Unpaid use
      Outside any shift                    0  0.00         30m
      Total                                0  0.00         30m

    """
  with_tool(() => {
    write_file("prices", "{price_list}keep 30\n")
    write_file("carry", carry)
    write_file("day", "date 2027-01-08\ntimer 09:00-09:30 PC2 Mia\ntimer 20:00-21:30 PC1 Jun\n")
    expect run_command("prices carry day") == CommandResult { stdout }
  })
}

test "a new visit's payment doesn't settle the old one's unpaid use" with scenarios {
  days = """
    date 2027-01-08
    paid 10:00 PC1 40
    timer 10:00-11:00 PC1 Jun
    paid 12:00 PC3 20
    timer 12:00-12:40 PC3
    timer 14:00-14:30 PC2 Mia
    date 2027-01-10
    timer 18:00-18:20 PC1 Jun
    date 2027-01-11
    paid 09:00 PC2 20
    timer 09:00-09:30 PC2 Mia
    """
  stdout = """
    VISITS
      Visit  When                    Seat  What
      1 Jun  2027-01-08 10:00        PC1   paid 40.00 for Regular 2h
             2027-01-08 10:00-11:00  PC1   used 1h
             2027-01-10 18:00-18:20  PC1   used 20m
                                           = 40m owed
      2      2027-01-08 12:00        PC3   paid 20.00 for Regular 1h
             2027-01-08 12:00-12:40  PC3   used 40m
                                           = 20m lapsed
      3 Mia  2027-01-08 14:00-14:30  PC2   used 30m
                                           = 30m unpaid
      4 Mia  2027-01-11 09:00        PC2   paid 20.00 for Regular 1h
             2027-01-11 09:00-09:30  PC2   used 30m
                                           = 30m owed

    UNPAID USE
      Visit  When                    Seat  Time  Worth
      3 Mia  2027-01-08 14:00-14:30  PC2    30m  10.00
      Total                                 30m  10.00

    TIME STILL OWED
      Visit  Last seen         Seat   Time  Valid
      1 Jun  2027-01-10 18:20  PC1     40m  any time
      4 Mia  2027-01-11 09:30  PC2     30m  any time
      Total                          1h10m

    TIME LAPSED
      Visit  Last seen         Seat  Time  Valid
      2      2027-01-08 12:40  PC3    20m  any time
      Total                           20m

    TO CHECK
      None

    CASH EXPECTED
      Shift              Attendant  Payments   Cash  Unpaid use
      Outside any shift                    3  80.00         30m
      Total                                3  80.00         30m

    """
  with_tool(() => {
    write_file("prices", "{price_list}keep 2\n")
    write_file("days", days)
    expect run_command("prices days") == CommandResult { stdout }
  })
}

const cut_friday = """
  date 2027-01-08
  shift 16:00-07:00 Ben
  paid 19:00 PC3 30
  timer 19:00-19:25 PC3
  paid 20:00 PC2 50
  timer 20:00-22:10 PC2 Mia Cruz
  paid 22:00 PC1 80
  timer 22:00-02:00 PC1 Jun
  date 2027-01-09
  outage 02:00-07:00
  """

const cut_friday_report = """
  VISITS
    Visit       When                    Seat  What
    1           2027-01-08 19:00        PC3   paid 30.00 for Regular 1h30m
                2027-01-08 19:00-19:25  PC3   used 25m
                                              = 1h05m owed
    2 Mia Cruz  2027-01-08 20:00        PC2   paid 50.00 for Promo 3h (or Regular 2h30m)
                2027-01-08 20:00-22:10  PC2   used 2h10m
                                              = 50m owed
    3 Jun       2027-01-08 22:00        PC1   paid 80.00 for Night 8h (or Regular 4h, or Promo 3h + Regular 1h30m)
                2027-01-08 22:00-02:00  PC1   used 4h
                                              = 4h owed

  UNPAID USE
    None

  TIME STILL OWED
    Visit       Last seen         Seat   Time  Valid
    1           2027-01-08 19:25  PC3   1h05m  any time
    2 Mia Cruz  2027-01-08 22:10  PC2     50m  any time
    3 Jun       2027-01-09 02:00  PC1      4h  22:00-06:00 only
    Total                               5h55m

  TO CHECK
    None

  CASH EXPECTED
    Shift                   Attendant  Payments    Cash  Unpaid use
    2027-01-08 16:00-07:00  Ben               3  160.00          0m
    Total                                     3  160.00          0m

  """

const after_friday = """
  # owed 2027-01-08 19:25 PC3 1h05m any
  owed 2027-01-08 22:10 PC2 50m any Mia Cruz
  owed 2027-01-09 02:00 PC1 4h 22:00-06:00 Jun

  """

const saturday = """
  date 2027-01-09
  shift 08:00-01:00 Ana
  paid 15:00 PC3 20
  timer 15:00-16:00 PC3
  timer 21:30-00:30 PC4 Jun
  """

const saturday_report = """
  VISITS
    Visit       When                    Seat  What
    1 Mia Cruz  2027-01-08 22:10        PC2   brought 50m
                                              = 50m owed
    2 Jun       2027-01-09 02:00        PC1   brought 4h, 22:00-06:00 only
                2027-01-09 21:30-00:30  PC4   used 3h
                                              = 30m unpaid, 1h30m owed
    3           2027-01-09 15:00        PC3   paid 20.00 for Regular 1h
                2027-01-09 15:00-16:00  PC3   used 1h
                                              = nothing unpaid or owed

  UNPAID USE
    Visit  When                    Seat  Time  Worth
    2 Jun  2027-01-09 21:30-22:00  PC4    30m  10.00
    Total                                 30m  10.00

  TIME STILL OWED
    Visit       Last seen         Seat   Time  Valid
    1 Mia Cruz  2027-01-08 22:10  PC2     50m  any time
    2 Jun       2027-01-10 00:30  PC4   1h30m  22:00-06:00 only
    Total                               2h20m

  TO CHECK
    None

  CASH EXPECTED
    Shift                   Attendant  Payments   Cash  Unpaid use
    2027-01-09 08:00-01:00  Ana               1  20.00         30m
    Total                                     1  20.00         30m

  """

const after_saturday_report = """
  UNPAID USE
    None

  TIME STILL OWED
    Visit       Last seen         Seat   Time  Valid
    1 Mia Cruz  2027-01-08 22:10  PC2     50m  any time
    2 Jun       2027-01-10 00:30  PC4   1h30m  22:00-06:00 only
    Total                               2h20m

  TO CHECK
    None

  CASH EXPECTED
    Shift  Attendant  Payments  Cash  Unpaid use
    Total                    0  0.00          0m

  """

test "--carry takes owed time from one closing to the next" with scenarios {
  with_tool(() => {
    write_file("friday", cut_friday)
    expect run_command("--carry after-friday prices friday")
      == CommandResult { stdout: cut_friday_report }
    expect read_file("after-friday") == after_friday

    write_file("saturday", saturday)
    expect run_command("--carry after-saturday prices after-friday saturday")
      == CommandResult { stdout: saturday_report }
    expect run_command("--brief prices after-saturday")
      == CommandResult { stdout: after_saturday_report }
  })
}

test "--carry won't replace a file that's being read" with scenarios {
  with_tool(() => {
    write_file("carry", after_friday)
    result = run_command("--carry {each("carry", "./carry")} prices carry")
    expect result.exit_code == 2 and result.stdout == ""
    expect result.stderr.contains("carry, which is being read")
    expect read_file("carry") == after_friday
  })
}

const mias_friday = """
  # Friday
  owed 2027-01-07 18:00 PC2 30m any Mia
  date 2027-01-08
  paid 10:00 PC1 20
  timer 10:00-11:00 PC1

  """

test "--carry with its file's name forgotten doesn't erase the day" with scenarios {
  with_tool(() => {
    write_file("friday", mias_friday)
    result = run_command("--carry friday prices")
    expect read_file("friday") == mias_friday
    expect result.exit_code == 2 and result.stdout == ""
    expect result.stderr.contains("friday isn't a carry file")
  })
}

test "--carry replaces a carry file that has been edited by hand" with scenarios {
  edited = """
    # Leo has a slip

    # owed 2027-01-06 19:25 PC3 1h05m any
    owed 2027-01-06 22:10 PC2 50m any Leo  # claimed

    """
  stdout = """
    UNPAID USE
      None

    TIME STILL OWED
      Visit  Last seen         Seat  Time  Valid
      1 Mia  2027-01-07 18:00  PC2    30m  any time
      Total                           30m

    TO CHECK
      None

    CASH EXPECTED
      Shift              Attendant  Payments   Cash  Unpaid use
      Outside any shift                    1  20.00          0m
      Total                                1  20.00          0m

    """
  with_tool(() => {
    write_file("friday", mias_friday)
    write_file("old", edited)
    expect run_command("--brief --carry old prices friday") == CommandResult { stdout }
    expect read_file("old") == "owed 2027-01-07 18:00 PC2 30m any Mia\n"
  })
}

table Line    | text: Str                                | is_carried: Bool {
  blank       | " \t"                                    | true
  comment     | "# paid 10:00 PC1 20"                    | true
  close_up    | "#3 owes 20"                             | true
  owed        | "owed 2027-01-06 22:10 #2 50m any Leo"   | true
  shouted     | "OWED\tan hour to Leo"                   | true
  rate        | "hourly Regular 20"                      | false
  promo       | "package Promo 50 3h"                    | false
  keep        | "keep 30"                                | false
  date        | "date 2027-01-08"                        | false
  shift       | "shift 8:00-16:00 Ana"                   | false
  paid        | "paid 10:00 #1 20  # owed"               | false
  timer       | "timer 10:00-11:00 PC1"                  | false
  outage      | "outage 14:00-14:30"                     | false
  longer_word | "owed: 2027-01-06 22:10 PC2 50m any Leo" | false
  prose       | "Leo is owed an hour"                    | false
}

// Editors differ in how they end a line, and in how they begin a file or spell an accent.
table Editor | start: Str | line_end: Str {
  unix       | ""         | "\n"
  windows    | "\u{feff}" | "\r\n"
  old_mac    | ""         | "\r"
  latin      | ""         | "\n"
}

test "--carry replaces a file just when it has nothing but owed lines, comments and blanks" (
  lines: [(Line, Bool)?; 4],
  editor: Editor,
) with scenarios {
  typed = lines.filter_map(line => line)
  texts = typed.map(((line, is_indented)) => "{if is_indented { "  " } else { "" }}{line.text}")
  var before = concat([editor.start, texts.join(editor.line_end)])
  if editor is :latin { before.extend(concat([" # Jos", [0xe9]])) }
  with_tool(() => {
    write_file("friday", cut_friday)
    write_file("target", before)
    result = run_command("--carry target prices friday")
    if typed.all(((line, _)) => line.is_carried) {
      expect result == CommandResult { stdout: cut_friday_report }
      expect read_file("target") == after_friday
    } else {
      expect read_file_bytes("target") == before
      expect result
        == CommandResult { exit_code: 2, stderr: "cafe-notebook: target isn't a carry file\n" }
    }
  })
}

test "--carry leaves a file that it can't read, and exits with 3 after the report" with scenarios {
  with_tool(() => {
    write_file("friday", mias_friday)
    main_host().run_function(() => file_details.chmod("friday", 0o200))
    result = run_command("--carry friday prices day")
    expect read_file("friday") == mias_friday
    expect result.exit_code == 3 and result.stdout == friday_report
  })
}

test "--carry leaves its file alone if the files have a mistake" with scenarios {
  with_tool(() => {
    write_file("friday", cut_friday)
    write_file("carry", after_friday)
    write_file("next", "# as it was")
    stderr = """
      carry:2: this time may be counted twice, since the timer at friday:6 ends then
      carry:3: this time may be counted twice, since the timer at friday:8 ends then

      """
    expect run_command("--carry next prices friday carry") == CommandResult { exit_code: 1, stderr }
    expect read_file("next") == "# as it was"
  })
}

test "a carry file that can't be written exits with 3, after the report" with scenarios {
  with_tool(() => {
    result = run_command("--carry {each("missing/carry", "day/carry")} prices day")
    expect result.exit_code == 3 and result.stdout == friday_report
    expect result.stderr.starts_with("cafe-notebook: the carry file can't be written: ")
  })
}

test "the carry file is replaced whole or not at all, whatever fails" with scenarios {
  with_tool(() => {
    write_file("carry", after_friday)
    check_all_or_nothing("--carry carry prices day")
  })
}

const untidy_day = """
  date 2027-01-08
  shift 08:00-16:00 Ana
  paid 09:00 PC1 20
  timer 09:00-10:02 PC1
  paid 10:30 PC2 20
  timer 10:30-11:27 PC2
  paid 12:00 PC3 20
  timer 12:00-13:05 PC3
  paid 13:30 PC4 20
  timer 13:30-14:36 PC4
  paid 15:00 PC5 20
  timer 15:00-15:20 PC5 Mia
  paid 15:10 PC6 10
  timer 15:10-15:39 PC6
  """

const untidy_day_folded = """
  VISITS
    Visit  When                    Seat  What
    1      2027-01-08 09:00        PC1   paid 20.00 for Regular 1h
           2027-01-08 09:00-10:02  PC1   used 1h02m
                                         = 2m unpaid
    2      2027-01-08 10:30        PC2   paid 20.00 for Regular 1h
           2027-01-08 10:30-11:27  PC2   used 57m
                                         = 3m owed
    3      2027-01-08 12:00        PC3   paid 20.00 for Regular 1h
           2027-01-08 12:00-13:05  PC3   used 1h05m
                                         = 5m unpaid
    4      2027-01-08 13:30        PC4   paid 20.00 for Regular 1h
           2027-01-08 13:30-14:36  PC4   used 1h06m
                                         = 6m unpaid
    5 Mia  2027-01-08 15:00        PC5   paid 20.00 for Regular 1h
           2027-01-08 15:00-15:20  PC5   used 20m
                                         = 40m owed
    6      2027-01-08 15:10        PC6   paid 10.00 for Regular 30m
           2027-01-08 15:10-15:39  PC6   used 29m
                                         = 1m owed

  UNPAID USE
    Visit      When                    Seat  Time  Worth
    4          2027-01-08 14:30-14:36  PC4     6m   2.00
    Small (2)                                  7m   2.34
    Total                                     13m   4.34

  TIME STILL OWED
    Visit      Last seen         Seat  Time  Valid
    5 Mia      2027-01-08 15:20  PC5    40m  any time
    Small (2)                            4m
    Total                               44m

  TO CHECK
    None

  CASH EXPECTED
    Shift                   Attendant  Payments    Cash  Unpaid use
    2027-01-08 08:00-16:00  Ana               6  110.00         13m
    Total                                     6  110.00         13m

  """

test "--small folds the visits of that many minutes or less into one row" with scenarios {
  with_tool(() => {
    write_file("day", untidy_day)
    expect run_command("--small 5 prices day") == CommandResult { stdout: untidy_day_folded }
  })
}

test "a section with no small visit has no Small row" with scenarios {
  stdout = """
    UNPAID USE
      Visit  When                    Seat  Time  Worth
      1      2027-01-08 10:00-10:02  PC1     2m   0.67
      3      2027-01-08 13:00-13:05  PC3     5m   1.67
      4      2027-01-08 14:30-14:36  PC4     6m   2.00
      Total                                 13m   4.34

    TIME STILL OWED
      Visit      Last seen         Seat  Time  Valid
      2          2027-01-08 11:27  PC2     3m  any time
      5 Mia      2027-01-08 15:20  PC5    40m  any time
      Small (1)                            1m
      Total                               44m

    TO CHECK
      None

    CASH EXPECTED
      Shift                   Attendant  Payments    Cash  Unpaid use
      2027-01-08 08:00-16:00  Ana               6  110.00         13m
      Total                                     6  110.00         13m

    """
  with_tool(() => {
    write_file("day", untidy_day)
    expect run_command("--brief --small 1 prices day") == CommandResult { stdout }
  })
}

test "a visit is small if its rows add up to little, in each section by itself" with scenarios {
  day = """
    date 2027-01-08
    paid 09:00 PC1 20
    timer 09:00-10:03 PC1 Jun
    timer 14:00-14:04 PC1 Jun
    paid 11:00 PC3 20
    timer 11:00-12:01 PC3 Mia
    timer 16:00-16:01 PC3 Mia
    paid 22:00 PC2 80 Night
    timer 21:57-02:00 PC2
    """
  stdout = """
    UNPAID USE
      Visit      When                    Seat  Time  Worth
      1 Jun      2027-01-08 10:00-10:03  PC1     3m   1.00
      1 Jun      2027-01-08 14:00-14:04  PC1     4m   1.33
      Small (2)                                  5m   1.66
      Total                                     12m   3.99

    TIME STILL OWED
      Visit  Last seen         Seat  Time  Valid
      3      2027-01-09 02:00  PC2     4h  22:00-06:00 only
      Total                            4h

    TO CHECK
      None

    CASH EXPECTED
      Shift              Attendant  Payments    Cash  Unpaid use
      Outside any shift                    3  120.00         12m
      Total                                3  120.00         12m

    """
  with_tool(() => {
    write_file("day", day)
    expect run_command("--brief --small 5 prices day") == CommandResult { stdout }
  })
}

test "owed and lapsed time each have their own Small row" with scenarios {
  day = """
    date 2027-01-08
    keep 2
    owed 2027-01-02 06:00 PC1 2m any Ivy
    owed 2027-01-02 06:00 PC1 3m 22:00-06:00 Ivy
    owed 2027-01-03 12:00 PC2 6m any Leo
    paid 10:00 PC3 20
    timer 10:00-10:56 PC3
    """
  stdout = """
    UNPAID USE
      None

    TIME STILL OWED
      Visit      Last seen  Seat  Time  Valid
      Small (1)                     4m
      Total                         4m

    TIME LAPSED
      Visit      Last seen         Seat  Time  Valid
      2 Leo      2027-01-03 12:00  PC2     6m  any time
      Small (1)                            5m
      Total                               11m

    TO CHECK
      None

    CASH EXPECTED
      Shift              Attendant  Payments   Cash  Unpaid use
      Outside any shift                    1  20.00          0m
      Total                                1  20.00          0m

    """
  with_tool(() => {
    write_file("day", day)
    expect run_command("--brief --small 5 prices day") == CommandResult { stdout }
  })
}

test "the Small row has no worth if there's no rate" with scenarios {
  day = """
    date 2027-01-08
    paid 10:00 PC1 50
    timer 10:00-13:04 PC1
    """
  stdout = """
    UNPAID USE
      Visit      When  Seat  Time  Worth
      Small (1)                4m      -
      Total                    4m      -

    TIME STILL OWED
      None

    TO CHECK
      None

    CASH EXPECTED
      Shift              Attendant  Payments   Cash  Unpaid use
      Outside any shift                    1  50.00          4m
      Total                                1  50.00          4m

    """
  with_tool(() => {
    write_file("prices", "package Promo 50 3h\n")
    write_file("day", day)
    expect run_command("--brief --small 1440 prices day") == CommandResult { stdout }
  })
}

test "--small takes only a whole number from 0 to 1440" with scenarios {
  with_tool(() => {
    expect run_command("--small 0 prices day") == CommandResult { stdout: friday_report }
    result = run_command("--small {each("1441", "-1", "2.5", "5m")} prices day")
    expect result.exit_code == 2 and result.stdout == "" and result.stderr.contains("--small")
  })
}

test "--small leaves the small visits' comments out of the carry file" with scenarios {
  stdout = """
    UNPAID USE
      None

    TIME STILL OWED
      Visit  Last seen         Seat  Time  Valid
      1 Mia  2027-01-08 15:20  PC5    40m  any time
      Total                           40m

    TO CHECK
      None

    CASH EXPECTED
      Shift  Attendant  Payments  Cash  Unpaid use
      Total                    0  0.00          0m

    """
  with_tool(() => {
    write_file("day", untidy_day)
    expect run_command("--small 5 --carry carry prices day")
      == CommandResult { stdout: untidy_day_folded }
    expect read_file("carry") == "owed 2027-01-08 15:20 PC5 40m any Mia\n"
    expect run_command("--small 5 --brief prices carry") == CommandResult { stdout }
  })
}

test "a night that's paid for on the way out is the next one, in full" with scenarios {
  day = """
    date 2027-01-08
    paid 22:00 PC1 80 Night
    timer 22:00-06:00 PC1 Jun
    paid 22:20 PC2 80 Night
    timer 22:20-06:00 PC2 Mia
    paid 23:00 PC2 80 Night
    timer 23:00-06:00 PC3 Mia
    paid 23:30 PC4 80 Night
    timer 23:30-06:00 PC4
    timer 23:50-06:00 PC5
    date 2027-01-09
    paid 03:00 PC4 80 Night
    paid 05:50 PC5 80 Night
    paid 05:55 PC1 80 Night
    timer 22:00-06:00 PC1 Jun
    """
  stdout = """
    VISITS
      Visit  When                    Seat  What
      1 Jun  2027-01-08 22:00        PC1   paid 80.00 for Night 8h
             2027-01-08 22:00-06:00  PC1   used 8h
             2027-01-09 05:55        PC1   paid 80.00 for Night 8h
             2027-01-09 22:00-06:00  PC1   used 8h
                                           = nothing unpaid or owed
      2 Mia  2027-01-08 22:20        PC2   paid 80.00 for Night 7h40m
             2027-01-08 22:20-06:00  PC2   used 7h40m
             2027-01-08 23:00        PC2   paid 80.00 for Night 7h
             2027-01-08 23:00-06:00  PC3   used 7h
                                           = nothing unpaid or owed
      3      2027-01-08 23:30        PC4   paid 80.00 for Night 6h30m
             2027-01-08 23:30-06:00  PC4   used 6h30m
             2027-01-09 03:00        PC4   paid 80.00 for Night 8h
                                           = 8h owed
      4      2027-01-08 23:50-06:00  PC5   used 6h10m
             2027-01-09 05:50        PC5   paid 80.00 for Night 6h10m
                                           = nothing unpaid or owed

    UNPAID USE
      None

    TIME STILL OWED
      Visit  Last seen         Seat  Time  Valid
      3      2027-01-09 06:00  PC4     8h  22:00-06:00 only
      Total                            8h

    TO CHECK
      None

    CASH EXPECTED
      Shift              Attendant  Payments    Cash  Unpaid use
      Outside any shift                    7  560.00          0m
      Total                                7  560.00          0m

    """
  with_tool(() => {
    write_file("day", day)
    expect run_command("prices day") == CommandResult { stdout }
  })
}

test "a regular who uses just what they pay for each night isn't owed hours" with scenarios {
  var days = """
    date 2027-01-08
    paid 10:00 PC3 50
    timer 10:00-12:30 PC3 Leo
    timer 15:00-15:30 PC3 Leo

    """
  for day in 8..=27 {
    days.add("date 2027-01-{day.zero_pad(2)}\npaid 22:00 PC1 80\ntimer 22:00-02:00 PC1 Jun\n")
    if 9 <= day <= 11 { days.add("paid 22:00 PC2 80\ntimer 22:00-01:58 PC2 Mia\n") }
  }

  stdout = """
    UNPAID USE
      None

    TIME STILL OWED
      Visit  Last seen         Seat  Time  Valid
      3 Mia  2027-01-12 01:58  PC2     6m  any time
      Total                            6m

    TO CHECK
      None

    CASH EXPECTED
      Shift              Attendant  Payments     Cash  Unpaid use
      Outside any shift                   24  1890.00          0m
      Total                               24  1890.00          0m

    """
  with_tool(() => {
    write_file("days", days)
    expect run_command("--brief prices days") == CommandResult { stdout }
  })
}

test "a seat move is listed to check only if the time doesn't add up" with scenarios {
  day = """
    date 2027-01-08
    shift 08:00-16:00 Ana
    paid 09:00 PC1 40
    timer 09:00-09:45 PC1
    timer 09:48-11:03 PC2
    paid 13:00 PC3 20
    timer 13:00-13:30 PC3
    timer 13:31-13:46 PC4
    """
  stdout = """
    VISITS
      Visit  When                    Seat  What
      1      2027-01-08 09:00        PC1   paid 40.00 for Regular 2h
             2027-01-08 09:00-09:45  PC1   used 45m
             2027-01-08 09:48-11:03  PC2   used 1h15m, moved from PC1
                                           = nothing unpaid or owed
      2      2027-01-08 13:00        PC3   paid 20.00 for Regular 1h
             2027-01-08 13:00-13:30  PC3   used 30m
             2027-01-08 13:31-13:46  PC4   used 15m, moved from PC3
                                           = 15m owed

    UNPAID USE
      None

    TIME STILL OWED
      Visit  Last seen         Seat  Time  Valid
      2      2027-01-08 13:46  PC4    15m  any time
      Total                           15m

    TO CHECK
      Visit  What
      2      The seat move is a guess, and the time used isn't the time that was bought.

    CASH EXPECTED
      Shift                   Attendant  Payments   Cash  Unpaid use
      2027-01-08 08:00-16:00  Ana               2  60.00          0m
      Total                                     2  60.00          0m

    """
  with_tool(() => {
    write_file("day", day)
    expect run_command("prices day") == CommandResult { stdout }
  })
}

test "payments with no session or no price are listed to check" with scenarios {
  day = """
    date 2027-01-08
    paid 10:00 PC5 15
    timer 10:03-10:48 PC6
    paid 12:00 PC1 20 Promo
    timer 12:00-13:00 PC1
    paid 15:00 PC2 10
    """
  stdout = """
    VISITS
      Visit  When                    Seat  What
      1      2027-01-08 10:00        PC5   paid 15.00 for Regular 45m
                                           = 45m owed
      2      2027-01-08 10:03-10:48  PC6   used 45m
                                           = 45m unpaid
      3      2027-01-08 12:00        PC1   paid 20.00, which fits no price
             2027-01-08 12:00-13:00  PC1   used 1h
                                           = 1h unpaid
      4      2027-01-08 15:00        PC2   paid 10.00 for Regular 30m
                                           = 30m owed

    UNPAID USE
      Visit  When                    Seat   Time  Worth
      2      2027-01-08 10:03-10:48  PC6     45m  15.00
      3      2027-01-08 12:00-13:00  PC1      1h  20.00
      Total                                1h45m  35.00

    TIME STILL OWED
      Visit  Last seen         Seat   Time  Valid
      1      2027-01-08 10:00  PC5     45m  any time
      4      2027-01-08 15:00  PC2     30m  any time
      Total                          1h15m

    TO CHECK
      Visit  What
      1      15.00 for PC5 at 2027-01-08 10:00 has no session. Was it for PC6?
      3      20.00 for PC1 at 2027-01-08 12:00 fits no price.
      4      10.00 for PC2 at 2027-01-08 15:00 has no session.

    CASH EXPECTED
      Shift              Attendant  Payments   Cash  Unpaid use
      Outside any shift                    3  45.00       1h45m
      Total                                3  45.00       1h45m

    """
  with_tool(() => {
    write_file("day", day)
    expect run_command("prices day") == CommandResult { stdout }
  })
}

test "a payment just outside a shift goes to it, and unpaid use is split between shifts"
    with scenarios {
  day = """
    date 2027-01-08
    shift 08:00-16:00 Ana
    shift 16:00-20:00 Ben
    paid 07:44 PC2 10
    timer 07:44-08:14 PC2
    paid 07:45 PC1 20
    timer 07:45-08:45 PC1
    paid 15:00 PC3 15
    timer 15:00-16:20 PC3
    paid 16:00 PC4 20
    timer 16:00-17:00 PC4
    paid 19:30 PC5 10
    timer 19:30-20:10 PC5
    """
  stdout = """
    UNPAID USE
      Visit  When                    Seat  Time  Worth
      3      2027-01-08 15:45-16:20  PC3    35m  11.67
      5      2027-01-08 20:00-20:10  PC5    10m   3.33
      Total                                 45m  15.00

    TIME STILL OWED
      None

    TO CHECK
      None

    CASH EXPECTED
      Shift                   Attendant  Payments   Cash  Unpaid use
      2027-01-08 08:00-16:00  Ana               2  35.00         15m
      2027-01-08 16:00-20:00  Ben               2  30.00         20m
      Outside any shift                         1  10.00         10m
      Total                                     5  75.00         45m

    """
  with_tool(() => {
    write_file("day", day)
    expect run_command("--brief prices day") == CommandResult { stdout }
  })
}

test "--slack and --gap reach just as far as they say" with scenarios {
  day = """
    date 2027-01-08
    paid 09:35 PC1 20
    timer 10:00-10:30 PC1
    timer 11:00-11:30 PC1
    paid 12:34 PC2 20
    timer 13:00-14:00 PC2
    paid 15:00 PC3 20
    timer 15:00-15:30 PC3
    timer 16:01-16:31 PC3
    """
  stdout = """
    VISITS
      Visit  When                    Seat  What
      1      2027-01-08 09:35        PC1   paid 20.00 for Regular 1h
             2027-01-08 10:00-10:30  PC1   used 30m
             2027-01-08 11:00-11:30  PC1   used 30m, resumed
                                           = nothing unpaid or owed
      2      2027-01-08 12:34        PC2   paid 20.00 for Regular 1h
                                           = 1h owed
      3      2027-01-08 13:00-14:00  PC2   used 1h
                                           = 1h unpaid
      4      2027-01-08 15:00        PC3   paid 20.00 for Regular 1h
             2027-01-08 15:00-15:30  PC3   used 30m
                                           = 30m owed
      5      2027-01-08 16:01-16:31  PC3   used 30m
                                           = 30m unpaid

    UNPAID USE
      Visit  When                    Seat   Time  Worth
      3      2027-01-08 13:00-14:00  PC2      1h  20.00
      5      2027-01-08 16:01-16:31  PC3     30m  10.00
      Total                                1h30m  30.00

    TIME STILL OWED
      Visit  Last seen         Seat   Time  Valid
      2      2027-01-08 12:34  PC2      1h  any time
      4      2027-01-08 15:30  PC3     30m  any time
      Total                          1h30m

    TO CHECK
      Visit  What
      2      20.00 for PC2 at 2027-01-08 12:34 has no session.

    CASH EXPECTED
      Shift              Attendant  Payments   Cash  Unpaid use
      Outside any shift                    3  60.00       1h30m
      Total                                3  60.00       1h30m

    """
  with_tool(() => {
    write_file("day", day)
    expect run_command("--slack 25 --gap 30 prices day") == CommandResult { stdout }
  })
}

test "overlapping timers on one seat are refused, however it's spelled" with scenarios {
  day = """
    date 2027-01-08
    timer 09:00-10:00 PC1
    timer 09:59-11:00 pc1
    """
  stderr = "day:3: this overlaps the timer for PC1 at day:2\n"
  with_tool(() => {
    write_file("day", day)
    expect run_command("prices day") == CommandResult { exit_code: 1, stderr }
  })
}

test "a rate with hours pays only in them, and a seat may begin with #" with scenarios {
  day = """
    date 2027-01-08
    hourly Happy 10 14:00-17:00
    paid 15:00 #3 20 happy  # two hours
    timer 15:00-17:20 #3 Jun Reyes
    PAID 16:30 pc1 10 Happy
    timer 16:30-17:30 PC1
    """
  stdout = """
    VISITS
      Visit        When                    Seat  What
      1 Jun Reyes  2027-01-08 15:00        #3    paid 20.00 for Happy 2h
                   2027-01-08 15:00-17:20  #3    used 2h20m
                                                 = 20m unpaid
      2            2027-01-08 16:30        pc1   paid 10.00 for Happy 1h
                   2027-01-08 16:30-17:30  pc1   used 1h
                                                 = 30m unpaid, 30m owed

    UNPAID USE
      Visit        When                    Seat  Time  Worth
      1 Jun Reyes  2027-01-08 17:00-17:20  #3     20m   6.67
      2            2027-01-08 17:00-17:30  pc1    30m  10.00
      Total                                       50m  16.67

    TIME STILL OWED
      Visit  Last seen         Seat  Time  Valid
      2      2027-01-08 17:30  pc1    30m  14:00-17:00 only
      Total                           30m

    TO CHECK
      None

    CASH EXPECTED
      Shift              Attendant  Payments   Cash  Unpaid use
      Outside any shift                    2  30.00         50m
      Total                                2  30.00         50m

    """
  with_tool(() => {
    write_file("day", day)
    expect run_command("prices day") == CommandResult { stdout }
  })
}

test "a paid timer is shown as a top-up only within a minute of the last" with scenarios {
  day = """
    date 2027-01-08
    paid 09:00 PC1 20
    timer 09:00-10:00 PC1
    paid 10:00 PC1 10
    timer 10:01-10:31 PC1
    paid 12:00 PC2 20
    timer 12:00-13:00 PC2
    paid 13:00 PC2 10
    timer 13:02-13:32 PC2
    """
  stdout = """
    VISITS
      Visit  When                    Seat  What
      1      2027-01-08 09:00        PC1   paid 20.00 for Regular 1h
             2027-01-08 09:00-10:00  PC1   used 1h
             2027-01-08 10:00        PC1   paid 10.00 for Regular 30m
             2027-01-08 10:01-10:31  PC1   used 30m, resumed
                                           = nothing unpaid or owed
      2      2027-01-08 12:00        PC2   paid 20.00 for Regular 1h
             2027-01-08 12:00-13:00  PC2   used 1h
                                           = nothing unpaid or owed
      3      2027-01-08 13:00        PC2   paid 10.00 for Regular 30m
             2027-01-08 13:02-13:32  PC2   used 30m
                                           = nothing unpaid or owed

    UNPAID USE
      None

    TIME STILL OWED
      None

    TO CHECK
      None

    CASH EXPECTED
      Shift              Attendant  Payments   Cash  Unpaid use
      Outside any shift                    4  60.00          0m
      Total                                4  60.00          0m

    """
  with_tool(() => {
    write_file("day", day)
    expect run_command("prices day") == CommandResult { stdout }
  })
}

test "a customer who steps out before dawn can pay for the whole of the next night" with scenarios {
  day = """
    date 2027-01-08
    paid 22:00 PC1 80 Night
    timer 22:00-05:00 PC1 Jun
    date 2027-01-09
    timer 05:20-06:00 PC1 Jun
    paid 05:55 PC1 80 Night
    """
  stdout = """
    VISITS
      Visit  When                    Seat  What
      1 Jun  2027-01-08 22:00        PC1   paid 80.00 for Night 8h
             2027-01-08 22:00-05:00  PC1   used 7h
             2027-01-09 05:20-06:00  PC1   used 40m
             2027-01-09 05:55        PC1   paid 80.00 for Night 8h
                                           = 8h20m owed

    UNPAID USE
      None

    TIME STILL OWED
      Visit  Last seen         Seat   Time  Valid
      1 Jun  2027-01-09 06:00  PC1   8h20m  22:00-06:00 only
      Total                          8h20m

    TO CHECK
      None

    CASH EXPECTED
      Shift              Attendant  Payments    Cash  Unpaid use
      Outside any shift                    2  160.00          0m
      Total                                2  160.00          0m

    """
  with_tool(() => {
    write_file("day", day)
    expect run_command("prices day") == CommandResult { stdout }
  })
}
