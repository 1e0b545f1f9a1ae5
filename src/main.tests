// These tests run the real main on a simulated machine.
import server/scenarios { CommandResult, run_command, start_command, write_file }

const price_list: Str = embed "../sample/prices.txt"
const friday: Str = embed "../sample/friday.txt"
const friday_report: Str = embed "../sample/friday.report"

fn with_tool(scene: fn()) {
  scenarios.run(main, autostart: false, files: [("prices", price_list), ("day", friday)], scene)
}

test "prints the sample's report" with scenarios {
  with_tool(() => {
    expect run_command("prices day") == CommandResult { stdout: friday_report }
  })
}

test "--brief leaves out only the visits" with scenarios {
  with_tool(() => {
    brief = run_command("--brief day prices").stdout
    expect brief.starts_with("UNPAID USE\n") and friday_report.ends_with(brief)
  })
}

test "--gap and --slack change what's matched" with scenarios {
  with_tool(() => {
    expect run_command("prices day --gap 3").stdout.contains("moved from PC2")
    expect not run_command("prices day --gap 2").stdout.contains("moved from PC2")
    expect run_command("prices day --slack 3").stdout.contains("= 1h unpaid")
  })
}

test "mistakes are listed, and there's no report" with scenarios {
  with_tool(() => {
    write_file("bad", "date 2027-01-08\npaid 9:00 PC1 x\noutage\n")
    stderr = "bad:2: 'x' isn't an amount like 20 or 12.50\nbad:3: expected: outage FROM-UNTIL\n"
    expect run_command("prices bad") == CommandResult { exit_code: 1, stderr }
  })
}

test "a missing file or a wrong option exits with 2" with scenarios {
  with_tool(() => {
    expect run_command("x")
      == CommandResult { exit_code: 2, stderr: "cafe-notebook: \"x\": no such file or folder\n" }
    expect run_command("").exit_code == 2
    expect run_command("prices day --slack -1").exit_code == 2
    expect run_command("--help").stdout.contains("usage")
  })
}

test "a notebook that's named twice is refused, and not counted twice" with scenarios {
  with_tool(() => {
    write_file("notebook", "date 2027-01-08\npaid 9:00 PC1 20\n")
    result = run_command("notebook prices {each("notebook", "./notebook")}")
    expect result.exit_code == 2 and result.stdout == ""
    expect result.stderr.contains("notebook is named twice")
  })
}

test "a reader that goes away ends the tool with 141" with scenarios {
  with_tool(() => {
    process = start_command("prices day")
    process.close_output()
    expect process.wait_for_exit(1m) == 141
  })
}

test "a customer's owed lines add up, and are spent with what they buy" with scenarios {
  day = """
    date 2027-01-08
    owed 2027-01-06 12:00 PC5 10m any Jun
    owed 2027-01-07 06:00 PC4 20m any JUN
    owed 2027-01-07 06:00 PC4 25m 22:00-06:00 Jun
    owed 2027-01-07 18:00 #3 30m any Mia  # from a slip
    paid 10:00 PC2 50
    timer 10:00-13:00 PC2 mia
    paid 14:00 PC1 20
    timer 14:00-16:10 PC1 Jun
    outage 15:00-15:20
    """
  stdout = """
    VISITS
      Visit  When                    Seat  What
      1 Jun  2027-01-06 12:00        PC5   brought 10m
             2027-01-07 06:00        PC4   brought 20m
             2027-01-07 06:00        PC4   brought 25m, 22:00-06:00 only
             2027-01-08 14:00        PC1   paid 20.00 for Regular 1h
             2027-01-08 14:00-16:10  PC1   used 1h50m, not counting 20m without power
                                           = 20m unpaid, 25m owed
      2 Mia  2027-01-07 18:00        #3    brought 30m
             2027-01-08 10:00        PC2   paid 50.00 for Promo 3h (or Regular 2h30m)
             2027-01-08 10:00-13:00  PC2   used 3h
                                           = 30m owed

    UNPAID USE
      Visit  When                    Seat  Time  Worth
      1 Jun  2027-01-08 15:50-16:10  PC1    20m   6.67
      Total                                 20m   6.67

    TIME STILL OWED
      Visit  Last seen         Seat  Time  Valid
      1 Jun  2027-01-08 16:10  PC1    25m  22:00-06:00 only
      2 Mia  2027-01-08 13:00  PC2    30m  any time
      Total                           55m

    TO CHECK
      None

    CASH EXPECTED
      Shift              Attendant  Payments   Cash  Unpaid use
      Outside any shift                    2  70.00         20m
      Total                                2  70.00         20m

    """
  with_tool(() => {
    write_file("day", day)
    expect run_command("prices day") == CommandResult { stdout }
  })
}
