// The table that --batch adds: examples, and then a model that works each row out by hand.
import server/scenarios
import ./command { findings, portrait, portrait_with, report_of }
import ./helpers { SmallLimit }
import ./main { with_tool }
import ./pipette { Batch }
import ./printed { Row, read_rows }

// What --batch adds to the end of the report. It has to leave the rest as it is.
fn added_by_batch(batch: Batch, arguments: Str, input: Str = portrait) -> Text {
  report = report_of("{arguments} --batch {batch}", input)
  report.strip_prefix(report_of(arguments, input)) else panic("--batch changed the report")
}

test "with a batch, the report ends with what to measure out" with scenarios {
  with_tool(() => {
    expect added_by_batch(5, "--margin 5 --top 2") == """

      To mix 5 ml of each:
      Rank  Measure out
         1  4.0 ml White spirit + 1.0 ml Ethanol
         2  3.5 ml White spirit + 0.5 ml Toluene + 1.0 ml Isopropanol

      """
    expect added_by_batch(20, "--margin 5 --step 5 --top 3 --spacing 5") == """

      To mix 20 ml of each:
      Rank  Measure out
         1  16.0 ml White spirit + 1.0 ml Isopropanol + 3.0 ml Ethanol
         2  14.0 ml White spirit + 6.0 ml Ethanol
         3  12.0 ml White spirit + 2.0 ml Toluene + 6.0 ml Acetone

      """
  })
}

const twelve_solvents = """
  [solvents]
  Isooctane 100 0 0
  White spirit 90 4 6
  Xylene 83 5 12
  Toluene 80 7 13
  MEK 53 30 17
  Acetone 47 32 21
  Ethyl acetate 51 18 31
  Diacetone alcohol 45 24 31
  Benzyl alcohol 48 16 36
  Isopropanol 41 18 41
  Ethanol 36 18 46
  Water 18 28 54
  [varnish]
  78 8 14
  68 22 10
  45 36 19
  34 24 42
  38 14 48
  60 8 32
  [paint]
  62 19 19
  48 40 12
  30 42 28
  28 26 46
  45 20 35
  """

test "each listed mixture gets amounts, and a patch gets none" with scenarios {
  with_tool(() => {
    input = "{twelve_solvents}\n[patches]\n70% White spirit + 30% Ethanol"
    expect added_by_batch(3, "--margin 4 --spacing 5", input) == """

      To mix 3 ml of each:
      Rank  Measure out
         1  1.2 ml White spirit + 0.9 ml Toluene + 0.9 ml Acetone
         2  1.5 ml Isooctane + 1.5 ml Ethanol
         3  0.6 ml Isooctane + 0.6 ml White spirit + 1.8 ml MEK
         4  1.2 ml Isooctane + 1.8 ml Ethanol
         5  1.8 ml Toluene + 0.6 ml MEK + 0.6 ml Ethyl acetate
         6  0.9 ml Isooctane + 2.1 ml Ethanol
         7  0.3 ml Isopropanol + 2.7 ml Ethanol
         8  0.6 ml Isooctane + 2.4 ml Ethanol
         9  0.3 ml Isooctane + 2.7 ml Ethanol

      """
  })
}

test "a neat solvent is the whole batch" with scenarios {
  with_tool(() => {
    expect added_by_batch(1, "--margin 2 --ingredients 1", twelve_solvents) == """

      To mix 1 ml of each:
      Rank  Measure out
         1  1.0 ml Benzyl alcohol
         2  1.0 ml Isopropanol

      """
  })
}

test "names are quoted beside their amounts as they are in the list" with scenarios {
  with_tool(() => {
    input = portrait.replace("White spirit", "Shellsol T + A").replace("Ethanol", `IMS "99"`)
    expect added_by_batch(500, "--margin 5 --ingredients 2 --top 3", input).lines() == [
      "",
      "To mix 500 ml of each:",
      "Rank  Measure out",
      `   1  400.0 ml "Shellsol T + A" + 100.0 ml "IMS ""99"""`,
      "   2  450.0 ml Toluene + 50.0 ml Isopropanol",
      `   3  450.0 ml Toluene + 50.0 ml "IMS ""99"""`,
    ]
  })
}

test "a batch adds nothing if no mixture is listed" with scenarios {
  with_tool(() => {
    expect added_by_batch(10, "--margin 30") == ""
    patched = portrait_with("80% White spirit + 20% Ethanol")
    expect added_by_batch(10, "--margin 20 --spacing 5", patched) == ""
  })
}

// Rank 2 is 79% White spirit + 2% Toluene + 19% Ethanol, which rounds to 3.9 + 0.1 + 1.0 ml.
test "amounts aren't rounded, since that could put a mixture in the margin" with scenarios {
  with_tool(() => {
    rounded = portrait_with("78% White spirit + 2% Toluene + 20% Ethanol")
    expect report_of("--margin 20.8", rounded).contains("in margin  78% White spirit")
    expect added_by_batch(5, "--margin 20.8 --step 1 --top 6") == """

      To mix 5 ml of each:
      Rank  Measure out
         1  Can't be measured exactly: try --batch 10.
         2  Can't be measured exactly: try --batch 10.
         3  Can't be measured exactly: try --batch 10.
         4  Can't be measured exactly: try --batch 10.
         5  3.7 ml White spirit + 0.4 ml Toluene + 0.9 ml Ethanol
         6  4.0 ml White spirit + 0.3 ml Isopropanol + 0.7 ml Ethanol

      """
  })
}

// A percentage of a batch as a calculator gives it, or none if that has more than one decimal
// place.
fn by_hand(percent: Int, batch: Int) -> Text? {
  amount = (F64(percent) / 100.0 * F64(batch)).to_fixed(2)
  Text(try amount.strip_suffix("0"))
}

// What to measure out for a row of the list, or none if the pipette can't.
fn row_by_hand(row: Row, batch: Int) -> Text? {
  var amounts = List<Text>()
  for (percent, name) in row.ingredients() {
    amounts.push("{try by_hand(percent, batch)} ml {name}")
  }

  amounts.join(" + ")
}

fn check_amounts(arguments: Str, batch: Batch) {
  listed = read_rows(findings(arguments, portrait), :candidates)
  expect not listed.is_empty()
  var suggested = batch + 1
  while listed.any(row => row_by_hand(row, suggested) is none) { suggested += 1 }

  lines = listed.map(row => {
    instruction = row_by_hand(row, batch) else "Can't be measured exactly: try --batch {suggested}."
    "{row.cell("Rank").pad_start("Rank".size)}  {instruction}\n"
  })

  expect added_by_batch(batch, arguments)
    == "\nTo mix {batch} ml of each:\nRank  Measure out\n{lines.join("")}"
}

test "each row's amounts are its printed percentages of the batch, or it suggests a batch" (
  batch: Batch,
  top: SmallLimit,
) with scenarios {
  plan = each("--step 1 --ingredients 2", "--step 4", "--step 5", "--step 10", "--step 25")
  with_tool(() => check_amounts("--margin 5 --top {top} {plan}", batch))
}
