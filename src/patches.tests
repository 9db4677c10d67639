// Examples of the command with a spacing, and with patches already made.
import server/scenarios { run_command }
import ./command { findings, portrait, portrait_with, refusal, report_of, with_portrait_outlines }
import ./main { with_tool }

test "a spacing spreads the list out, and leaves the counts alone" with scenarios {
  with_tool(() => {
    expect findings("--margin 5 --top 3 --spacing 5", portrait) == """
      Tried 861 blends of up to 3 solvents, in steps of 10%:
        145  outside the varnish region
        160  in the varnish region, but also in the paint region
        218  in the varnish region, but within 5 of the paint region
        338  in the varnish region, and more than 5 from the paint region

      Candidates for trial patches, more than 5 apart, most clearance first (3 of 338; --top shows more):
      Rank  Mark  Clearance  Disp.  Polar  Hydr.  By volume
         1     1      20.71  79.20   6.80  14.00  80% White spirit + 20% Ethanol
         2     2      17.02  73.20   8.60  18.20  20% White spirit + 60% Toluene + 20% Ethanol
         3     3      16.53  76.10  12.70  11.20  60% White spirit + 10% Toluene + 30% Acetone
      """
  })
}

test "a full list doesn't offer more if the rest are too close" with scenarios {
  in_a_line = """
    [solvents]
    First 80 10 10
    Second 70 20 10
    Third 69.99 20.01 10
    Fourth 60 30 10
    Fifth 55 35 10
    [varnish]
    90 0 10
    90 10 0
    40 60 0
    40 40 20
    [paint]
    30 60 10
    10 80 10
    10 60 30
    """
  with_tool(() => {
    expect findings("--margin 2 --ingredients 1 --top 3 --spacing 10", in_a_line).ends_with("""
      Candidates for trial patches, more than 10 apart, most clearance first (3 of 5):
      Rank  Mark  Clearance  Disp.  Polar  Hydr.  By volume
         1     1      50.00  80.00  10.00  10.00  100% First
         2     2      39.99  69.99  20.01  10.00  100% Third
         3     3      25.00  55.00  35.00  10.00  100% Fifth
      """)
  })
}

// Five blends qualify, and they're 4.8 apart.
test "the heading has brackets only if a blend that qualifies isn't listed" with scenarios {
  (options, heading) = each(
    ("--spacing 0", "more than 0 apart, most clearance first:"),
    ("--spacing 4.79 --top 5", "more than 4.79 apart, most clearance first:"),
    ("--spacing 4.80", "more than 4.8 apart, most clearance first (3 of 5):"),
    ("--spacing 100 --top 1", "more than 100 apart, most clearance first (1 of 5):"),
  )
  with_tool(() => {
    expect findings("in --margin 5 {options}")
      .lines()
      .has("Candidates for trial patches, {heading}")
  })
}

const six_patches = """
  30% ethanol + 70% WHITE   SPIRIT  # Monday
  100% White spirit
  50% Acetone + 50% Water
  100% Water
  100% Acetone
  33% White spirit + 33% Toluene + 17% Acetone + 17% Isopropanol
  """

test "the list keeps away from my patches, and the counts ignore them" with scenarios {
  with_tool(() => {
    expect findings("--margin 5 --spacing 7.5", portrait_with(six_patches)) == """
      Tried 861 blends of up to 3 solvents, in steps of 10%:
        145  outside the varnish region
        160  in the varnish region, but also in the paint region
        218  in the varnish region, but within 5 of the paint region
        338  in the varnish region, and more than 5 from the paint region

      Candidates for trial patches, more than 7.5 apart, most clearance first (4 of 338):
      Rank  Mark  Clearance  Disp.  Polar  Hydr.  By volume
         1     1      12.43  64.00  11.00  25.00  50% White spirit + 20% Isopropanol + 30% Ethanol
         2     2       8.37  55.60  13.00  31.40  20% White spirit + 20% Toluene + 60% Ethanol
         3     3       6.64  63.10  19.40  17.50  40% White spirit + 50% Acetone + 10% Ethanol
         4     4       5.39  46.80  15.20  38.00  20% White spirit + 80% Ethanol
      """
  })
}

test "each patch is shown with its verdict, between the outlines and the counts" with scenarios {
  with_tool(() => {
    expect report_of("--margin 5 --spacing 7.5", portrait_with(six_patches)).contains("""
      (32 20 48) (48 22 30)

      Patches already made:
      Mark  Clearance  Disp.  Polar  Hydr.  Verdict          By volume
         a      17.49  73.80   8.20  18.00  qualifies        70% White spirit + 30% Ethanol
         b      28.58  90.00   4.00   6.00  outside varnish  100% White spirit
         c          -  32.50  30.00  37.50  in paint         50% Acetone + 50% Water
         d       3.46  18.00  28.00  54.00  in margin        100% Water
         e          -  47.00  32.00  21.00  in paint         100% Acetone
         f      14.05  71.06  12.13  16.81  qualifies        33% White spirit + 33% Toluene + 17% Acetone + 17% Isopropanol

      Tried 861
      """)
  })
}

test "patches are shown even when nothing qualifies, and a repeat shares its mark" with scenarios {
  with_tool(() => {
    input = portrait_with("70% White spirit + 30% Ethanol\n".repeat(2))
    expect report_of("--margin 30 --step 1 --ingredients 2 --spacing 5", input).contains("""
      Mark  Clearance  Disp.  Polar  Hydr.  Verdict    By volume
         a      17.49  73.80   8.20  18.00  in margin  70% White spirit + 30% Ethanol
         a      17.49  73.80   8.20  18.00  in margin  70% White spirit + 30% Ethanol

      Tried 1,491
      """)
  })
}

// The stock is at the very place of the best blend of the other two.
test "with a patch and no --spacing, the spacing is 0" with scenarios {
  stock = `"Stock ""A"" + ethanol"`
  shelf = "White spirit 90 4 6\nEthanol 36 18 46\nStock \"A\" + ethanol 79.2 6.8 14"
  with_tool(() => {
    input = "{with_portrait_outlines(shelf)}[patches]\n100% {stock}"
    expect findings("--margin 5 --ingredients 2 --top 4", input).ends_with("""
      Candidates for trial patches, more than 0 apart, most clearance first (4 of 15; --top shows more):
      Rank  Mark  Clearance  Disp.  Polar  Hydr.  By volume
         1     1      18.08  74.88   7.92  17.20  10% Ethanol + 90% {stock}
         2     1      17.49  73.80   8.20  18.00  70% White spirit + 30% Ethanol
         3     3      15.86  70.56   9.04  20.40  20% Ethanol + 80% {stock}
         4     4      14.79  68.40   9.60  22.00  60% White spirit + 40% Ethanol
      """)
  })
}

test "an empty section of patches changes nothing" with scenarios {
  with_tool(() => {
    expect report_of("--margin 5", portrait_with("")) == report_of("--margin 5", portrait)
  })
}

test "when patches cover all that qualify, it doesn't say that none does" with scenarios {
  with_tool(() => {
    input = portrait_with("80% White spirit + 20% Ethanol")
    expect findings("--margin 20 --spacing 5", input).ends_with("""
      6  in the varnish region, and more than 20 from the paint region

      No new mixture: all that qualify are within 5 of a patch.
      Finer steps may find one: try --step 1.
      """)
    expect findings("--margin 20 --spacing 9.5 --step 1 --ingredients 2", input)
      .ends_with("region\n\nNo new mixture: all that qualify are within 9.5 of a patch.")
    expect findings("--margin 30 --spacing 5 --step 1 --ingredients 2", input)
      .ends_with("region\n\nNo mixture qualifies with a safety margin of 30.")
  })
}

test "a bad patch exits with 2, and gives its line" with scenarios {
  (patch, message) = each(
    ("70% White spirit + 30% Xylene", "there's no solvent called \"Xylene\""),
    ("70% White spirit + 20% Ethanol", "the percentages total 90, not 100"),
  )
  with_tool(() => {
    expect run_command("--margin 5", input: portrait_with("100% Toluene\n{patch}"))
      == refusal("line 29: {message}")
  })
}

test "a patch that names a solvent twice is refused" with scenarios {
  input = portrait_with("30% Ethanol + 40% Toluene + 30% ETHANOL\n")
  with_tool(() => {
    expect run_command("--margin 5", input: input)
      == refusal("line 28: the recipe names \"ETHANOL\" twice")
  })
}
