// These tests run the real main on a simulated machine.
import server/scenarios { CommandResult, run_command, start_command, write_file }

const price_list = """
  hourly Regular 20
  package Promo 50 3h
  package Night 80 8h 22:00-06:00
  """

const day = """
  date 2027-01-08
  shift 8:00-16:00 Ana
  shift 16:00-1:00 Ben
  paid 7:55 PC1 20
  timer 8:00-9:00 PC1
  paid 16:00 PC2 50
  timer 16:05-18:05 PC2
  paid 6:00 PC3 12.50
  timer 20:00-20:45 PC4
  outage 20:30-20:40
  """

fn with_tool(scene: fn()) {
  scenarios.run(main, autostart: false, files: [("prices", price_list), ("day", day)], scene)
}

test "prints the report" with scenarios {
  expected = """
    CASH EXPECTED
      Shift                   Attendant  Payments   Cash
      2027-01-08 08:00-16:00  Ana               1  20.00
      2027-01-08 16:00-01:00  Ben               1  50.00
      Outside any shift                         1  12.50
      Total                                     3  82.50

    """
  with_tool(() => {
    expect run_command("prices day") == CommandResult { stdout: expected }
  })
}

test "mistakes are listed, and there's no report" with scenarios {
  with_tool(() => {
    write_file("bad", "date 2027-01-08\npaid 9:00 PC1 x\noutage\n")
    stderr = "bad:2: 'x' isn't an amount like 20 or 12.50\nbad:3: expected: outage FROM-UNTIL\n"
    expect run_command("prices bad") == CommandResult { exit_code: 1, stderr }
  })
}

test "a missing file or a wrong option exits with 2" with scenarios {
  with_tool(() => {
    expect run_command("x")
      == CommandResult { exit_code: 2, stderr: "cafe-notebook: \"x\": no such file or folder\n" }
    expect run_command("").exit_code == 2
    expect run_command("prices day --slack -1").exit_code == 2
    expect run_command("--help").stdout.contains("usage")
  })
}

test "a reader that goes away ends the tool with 141" with scenarios {
  with_tool(() => {
    process = start_command("prices day")
    process.close_output()
    expect process.wait_for_exit(1m) == 141
  })
}
