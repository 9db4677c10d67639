// These tests run the real main on a simulated machine.
import server/scenarios { CommandResult, run_command, start_command }

// Every blend has a polar share of 20, and its clearance is 40 less its hydrogen share.
const study = """
  [solvents]
  Mild 80 20 0
  Harsh 32 20 48
  [varnish]
  80 10 10
  60 30 10
  20 30 50
  40 10 50
  [paint]
  50 0 50
  30 40 30
  0 40 60
  10 0 90
  """

fn with_tool(scene: fn()) {
  scenarios.run(main, autostart: false, files: [("in", study)], scene)
}

// The report, from its summary on.
fn findings(arguments: Str, input: Str = "") -> Text {
  result = run_command(arguments, input: input)
  expect result.exit_code == 0 and result.stderr == ""
  (_, some(rest)) = result.stdout.cut_text("Tried ") else panic("every report has a summary")
  "Tried {rest.trim_end()}"
}

test "candidates are listed with the most clearance first" with scenarios {
  with_tool(() => {
    expect findings("in --margin 5 --step 25") == """
      Tried 5 blends of up to 3 solvents, in steps of 25%:
        1  outside the varnish region
        1  in the varnish region, but also in the paint region
        1  in the varnish region, but within 5 of the paint region
        2  in the varnish region, and more than 5 from the paint region

      Candidates for trial patches, most clearance first:
      Rank  Mark  Clearance  Disp.  Polar  Hydr.  By volume
         1     1      28.00  68.00  20.00  12.00  75% Mild + 25% Harsh
         2     2      16.00  56.00  20.00  24.00  50% Mild + 50% Harsh
      """
  })
}

test "when nothing qualifies, it says so and keeps the margin" with scenarios {
  with_tool(() => {
    expect findings("in --margin 28 --step 25") == """
      Tried 5 blends of up to 3 solvents, in steps of 25%:
        1  outside the varnish region
        1  in the varnish region, but also in the paint region
        3  in the varnish region, but within 28 of the paint region
        0  in the varnish region, and more than 28 from the paint region

      No mixture qualifies with a safety margin of 28.
      """
    expect findings("in --margin 27.99 --step 25").ends_with("75% Mild + 25% Harsh")
    expect findings("in --margin 0 --ingredients 1").ends_with("a safety margin of 0.")
  })
}

test "a list that was cut short says so" with scenarios {
  with_tool(() => {
    shortened = findings("in --margin 5 --top 1")
    expect shortened.contains("(1 of 5; --top shows more):")
    expect shortened.ends_with("25.60  65.60  20.00  14.40  70% Mild + 30% Harsh")
  })
}

test "the plot has the candidates' marks, and a solvent under one takes its mark" with scenarios {
  with_tool(() => {
    with_neat = study.replace("Mild 80 20 0", "Mild 70 20 10")
    output = run_command("--margin 5 --step 25", input: with_neat).stdout
    row = output.lines().first_where(line => line.contains("80 /")) else panic("it has a label")
    expect row.find_bytes("B") == 34 and row.find_bytes("2") == 54 and row.find_bytes("1") == 61
    expect output.contains("   1  70.00  20.00  10.00  Mild\n   B  32.00  20.00  48.00  Harsh\n")
  })
}

test "the study may come from standard input" with scenarios {
  with_tool(() => {
    expect findings("--margin 5", study) == findings("in --margin 5")
    expect findings("- --margin 5", study) == findings("in --margin 5")
  })
}

test "a name can't send control codes to the terminal" with scenarios {
  with_tool(() => {
    hostile = study.replace("Mild", "Mi\u{1b}[2Jld")
    expect not run_command("--margin 5", input: hostile).stdout.contains("\u{1b}")
    expect not run_command("--margin 5", input: "[\u{1b}]").stderr.contains("\u{1b}")
  })
}

test "bad input exits with 2, and prints no report" with scenarios {
  with_tool(() => {
    expect run_command("x --margin 5")
      == CommandResult { exit_code: 2, stderr: "solvent-ladder: \"x\": no such file or folder\n" }
    expect run_command("--margin 5", input: study.replace("48", "47")) == CommandResult {
      exit_code: 2,
      stderr: "solvent-ladder: line 3: the shares total 99, not 100\n",
    }
  })
}

test "a bad option is refused by name, and the margin has no default" with scenarios {
  (arguments, option) = each(
    ("", "--margin"),
    ("--margin -1", "--margin"),
    ("--margin 100.01", "--margin"),
    ("--margin 2.505", "--margin"),
    ("--margin 5 --margin 1", "--margin"),
    ("--margin 5 --step 0", "--step"),
    ("--margin 5 --step 30", "--step"),
    ("--margin 5 --ingredients 4", "--ingredients"),
    ("--margin 5 --top 0", "--top"),
  )
  with_tool(() => {
    result = run_command("in {arguments}")
    expect result.exit_code == 2 and result.stdout == ""
    expect result.stderr.lines()[0].contains(option)
  })
}

test "a reader that goes away ends the tool with 141" with scenarios {
  with_tool(() => {
    process = start_command("in --margin 5")
    process.close_output()
    expect process.wait_for_exit(1m) == 141
  })
}
