// The command's list, options and refusals. These tests run the real main on a simulated machine.
import server/scenarios { run_command, start_command }
import ./command { findings, portrait, refusal, report_of, two_solvents }

// In the scene, the file `in` holds `two_solvents`.
pub fn with_tool(scene: fn()) {
  scenarios.run(main, autostart: false, files: [("in", two_solvents)], scene)
}

test "candidates are listed with the most clearance first" with scenarios {
  with_tool(() => {
    expect findings("in --margin 5 --step 25") == """
      Tried 5 blends of up to 3 solvents, in steps of 25%:
        1  outside the varnish region
        1  in the varnish region, but also in the paint region
        1  in the varnish region, but within 5 of the paint region
        2  in the varnish region, and more than 5 from the paint region

      Candidates for trial patches, most clearance first:
      Rank  Mark  Clearance  Disp.  Polar  Hydr.  By volume
         1     1      28.00  68.00  20.00  12.00  75% Mild + 25% Harsh
         2     2      16.00  56.00  20.00  24.00  50% Mild + 50% Harsh
      """
  })
}

test "when nothing qualifies, it says so and keeps the margin" with scenarios {
  with_tool(() => {
    expect findings("in --margin 28 --step 25") == """
      Tried 5 blends of up to 3 solvents, in steps of 25%:
        1  outside the varnish region
        1  in the varnish region, but also in the paint region
        3  in the varnish region, but within 28 of the paint region
        0  in the varnish region, and more than 28 from the paint region

      No mixture qualifies with a safety margin of 28.
      Finer steps may find one: try --step 1.
      """
    expect findings("in --margin 27.99 --step 25").ends_with("75% Mild + 25% Harsh")
    expect findings("in --margin 0 --ingredients 1").ends_with("a safety margin of 0.")
  })
}

test "the finer steps that it suggests can find a mixture at the same margin" with scenarios {
  with_tool(() => {
    expect findings("--margin 20.8", portrait)
      .ends_with("a safety margin of 20.8.\nFiner steps may find one: try --step 1.")
    expect findings("--margin 20.8 --step 1", portrait).contains("(10 of 18; --top shows more):")
  })
}

test "finer steps are suggested just when they would try more blends" with scenarios {
  shelf = each("", "Harsh 32 20 48\n")
  options = "--margin 30 --ingredients {each(1, 2, 3)}"
  step = each(1, 2, 10, 100)
  with_tool(() => {
    input = two_solvents.replace("Harsh 32 20 48\n", shelf)
    report = findings("{options} --step {step}", input)
    finest = findings("{options} --step 1", input)
    ending = if blends_tried(finest) > blends_tried(report) {
      "\nFiner steps may find one: try --step 1."
    } else {
      ""
    }

    expect report.ends_with("\nNo mixture qualifies with a safety margin of 30.{ending}")
  })
}

fn blends_tried(summary: Str) -> Int {
  summary.words().get(1)?.to_int() else panic("a summary begins with its count")
}

// Blends are 2.4 apart in hydrogen share, from 0 to 48.
test "the summary has each count beside its reason, and the options as given" with scenarios {
  with_tool(() => {
    expect findings("in --margin 7.25 --step 5 --ingredients 2").lines()[..5] == [
      "Tried 21 blends of up to 2 solvents, in steps of 5%:",
      "  5  outside the varnish region",
      "  4  in the varnish region, but also in the paint region",
      "  3  in the varnish region, but within 7.25 of the paint region",
      "  9  in the varnish region, and more than 7.25 from the paint region",
    ]
    expect findings("in --margin 28.05")
      .ends_with("a safety margin of 28.05.\nFiner steps may find one: try --step 1.")
  })
}

test "the outlines are repeated as they were used, with candidates or without" with scenarios {
  paint_first = """
    [paint]
    58 27 15
    58 27 15
    26.00 50 24
    32.50 20 47.5
    48 22 30
    58 27 15
    [solvents]
    Shellsol D 40  96 2 2
    Ethanol  36 18 46
    [varnish]
    8e1 +6 14
    44.25 37.75 18
    36 14 50
    60 0 40
    """
  margin = each(2, 100)
  with_tool(() => {
    report = report_of("--margin {margin}", paint_first)
    expect report.contains("No mixture qualifies") == (margin == 100)
    expect report.contains("""
      46.00  Ethanol

      Varnish outline, 4 corners: (80 6 14) (44.25 37.75 18) (36 14 50) (60 0 40)
      Paint outline, 4 corners: (58 27 15) (26 50 24) (32.5 20 47.5) (48 22 30)

      Tried 11 blends
      """)
  })
}

test "a file that has lost its last line shows a corner fewer" with scenarios {
  with_tool(() => {
    kept = "(58 27 15) (44 46 10) (26 50 24) (20 30 50) (32 20 48)"
    expect report_of("--margin 5", portrait)
      .lines()
      .has("Paint outline, 6 corners: {kept} (48 22 30)")
    expect report_of("--margin 5", portrait.trim_suffix("48  22  30\n"))
      .lines()
      .has("Paint outline, 5 corners: {kept}")
  })
}

test "the defaults are those in README.md" with scenarios {
  with_tool(() => {
    longer = two_solvents.replace("[varnish]", "Other 60 25 15\n[varnish]")
    expect findings("--margin 5", longer)
      == findings("--margin 5 --step 10 --ingredients 3 --top 10", longer)
    expect findings("--margin 5", longer).contains("(10 of ")
  })
}

test "a list that was cut short says so" with scenarios {
  with_tool(() => {
    shortened = findings("in --margin 5 --top 1")
    expect shortened.contains("(1 of 5; --top shows more):")
    expect shortened.ends_with("25.60  65.60  20.00  14.40  70% Mild + 30% Harsh")
  })
}

// The average is 60.265, 20.0025 and 19.7325, and the clearance is 20.26625.
test "a recipe of three is in the input's order, and its figures are rounded" with scenarios {
  with_tool(() => {
    shelf = "Zinc 100 0 0\nAlum 19.99 80.01 0\nMica oil 21.07 0 78.93"
    three = two_solvents.replace("Mild 80 20 0\nHarsh 32 20 48", shelf)
    expect findings("--margin 5 --step 25", three)
      .ends_with("20.26  60.27  20.00  19.73  50% Zinc + 25% Alum + 25% Mica oil")
  })
}

test "the plot has the candidates' marks, and a solvent under one takes its mark" with scenarios {
  with_tool(() => {
    with_neat = two_solvents.replace("Mild 80 20 0", "Mild 70 20 10")
    output = run_command("--margin 5 --step 25", input: with_neat).stdout
    row = output.lines().first_where(line => line.contains("80 /")) else panic("it has a label")
    expect row.find_bytes("B") == 34 and row.find_bytes("2") == 54 and row.find_bytes("1") == 61
    expect output.contains("   1  70.00  20.00  10.00  Mild\n   B  32.00  20.00  48.00  Harsh\n")
  })
}

test "the plot shades the margin that was given" with scenarios {
  margin = each(0, 10, 20)
  with_tool(() => {
    output = run_command("in --margin {margin} --step 100").stdout
    row = output.lines().first_where(line => line.contains("80 /")) else panic("it has a label")

    // The margin begins in the middle of a cell that the paint's outline shades, and 10 is 7 cells.
    expect row.count(":") == margin * 7 / 10
  })
}

test "the study may come from standard input" with scenarios {
  with_tool(() => {
    expect findings("--margin 5", two_solvents) == findings("in --margin 5")
    expect findings("- --margin 5", two_solvents) == findings("in --margin 5")
  })
}

test "a comment that ends in a lone CR doesn't take a corner from the paint" with scenarios {
  with_tool(() => {
    annotated = two_solvents.replace("30 40 30", "# from the second swab\r30 40 30")
    expect not findings("--margin 5 --step 25", annotated).contains("100% Harsh")
    expect findings("--margin 5", annotated) == findings("in --margin 5")
  })
}

test "two solvents on one line are refused, and neither goes untried" with scenarios {
  with_tool(() => {
    two_columns = portrait.replace("6\nToluene", "6    Toluene")
    expect run_command("--margin 20.5", input: two_columns)
      == refusal("line 5: the name has three shares in it; give each solvent its own line")
  })
}

test "a solvent that's pasted with its total is refused" with scenarios {
  with_tool(() => {
    pasted = portrait.replace("White spirit    90   4   6", "Heptane 100 0 0 100")
    expect run_command("--margin 5", input: pasted)
      == refusal("line 5: the last figure looks like a total; give only the three shares")
  })
}

test "an invisible character hides neither a second solvent nor a total" with scenarios {
  unseen = each("\u{200e}", "\u{200b}")
  with_tool(() => {
    joined = portrait.replace("6\nToluene", "6{unseen}    Toluene")
    expect run_command("--margin 20.5", input: joined)
      == refusal("line 5: the name has three shares in it; give each solvent its own line")

    with_total =
      portrait.replace("Toluene         80   7  13", "Isooctane {unseen}100.0 0.0 0.0 100.00")
    expect run_command("--margin 5", input: with_total)
      == refusal("line 6: the last figure looks like a total; give only the three shares")
  })
}

test "a name may still end in 100" with scenarios {
  with_tool(() => {
    input = portrait
      .replace("White spirit    90   4   6", "Benzine 100 100 0 0")
      .replace("Toluene", "Solvesso 100")
    expect findings("--margin 5 --top 2", input).lines().last_items(2) == [
      "   1     1      20.98  79.60   6.70  13.70  20% Benzine 100 + 70% Solvesso 100 + 10% Ethanol",
      "   2     1      20.90  79.20   6.40  14.40  40% Benzine 100 + 40% Solvesso 100 + 20% Ethanol",
    ]
  })
}

test "bad input exits with 2, and prints no report" with scenarios {
  with_tool(() => {
    expect run_command("x --margin 5") == refusal("\"x\": no such file or folder")
    expect run_command("--margin 5", input: two_solvents.replace("48", "47"))
      == refusal("line 3: the shares total 99, not 100")
    expect run_command("--margin 5", input: portrait.replace("36  18  46", "36  18  45"))
      == refusal("line 9: the shares total 99, not 100")
  })
}

test "corners that are out of order are refused, with the edges that meet" with scenarios {
  swapped = portrait.replace("44  46  10\n26  50  24", "26  50  24\n44  46  10")
  message = "the paint outline runs into itself, where the edge from (58 27 15) to (26 50 24)"
    + " meets the one from (44 46 10) to (20 30 50); list its corners in order around it"
  with_tool(() => {
    expect run_command("--margin 5", input: swapped) == refusal(message)
  })
}

test "a bad option is refused by name, and the margin has no default" with scenarios {
  (arguments, option) = each(
    ("", "--margin"),
    ("--margin -1", "--margin"),
    ("--margin 100.01", "--margin"),
    ("--margin 2.505", "--margin"),
    ("--margin 5 --margin 1", "--margin"),
    ("--margin 5 --step 0", "--step"),
    ("--margin 5 --step 30", "--step"),
    ("--margin 5 --ingredients 4", "--ingredients"),
    ("--margin 5 --top 0", "--top"),
    ("--margin 5 --spacing -1", "--spacing"),
    ("--margin 5 --spacing 100.01", "--spacing"),
    ("--margin 5 --spacing 2.505", "--spacing"),
    ("--margin 5 --spacing 5 --spacing 1", "--spacing"),
    ("--margin 5 --batch 0", "--batch"),
    ("--margin 5 --batch -5", "--batch"),
    ("--margin 5 --batch 501", "--batch"),
    ("--margin 5 --batch 2.5", "--batch"),
    ("--margin 5 --batch 5ml", "--batch"),
    ("--margin 5 --batch", "--batch"),
    ("--margin 5 --batch 5 --batch 10", "--batch"),
  )
  with_tool(() => {
    result = run_command("in {arguments}")
    expect result.exit_code == 2 and result.stdout == ""
    expect result.stderr.lines()[0].contains(option)
  })
}

test "a reader that goes away ends the tool with 141" with scenarios {
  with_tool(() => {
    process = start_command("in --margin 5")
    process.close_output()
    expect process.wait_for_exit(1m) == 141
  })
}
