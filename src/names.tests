// How names match and print. That they paste back in a recipe is tested in recipes.tests.
import server/scenarios { run_command }
import ./command { portrait_with, refusal, report_of, two_solvents }
import ./input { Space, Unseen, complaint, parse, patches_in, regions }
import ./main { with_tool }
import ./recipes { check_list_pastes_back }

test "names that differ only at the end are different solvents" {
  expect parse(regions + "[solvents]\nShellsol D40 97 2 1\nShellsol D60 97 2 1").solvents.size == 2
}

test "a name that was pasted with a no-break space is still the same name" {
  expect complaint(regions + "[solvents]\nWhite spirit 90 4 6\nWhite\u{a0}spirit 80 7 13")
    == "line 11: there's already a solvent called \"White spirit\""
}

test "a solvent's name has to look different from the others, and from no name" (
  space: Space,
  unseen: [Unseen; 4],
) {
  [a, b, c, d] = unseen.map(each => each.text) else panic("there are four")
  start = regions + "[solvents]\nWhite spirit 90 4 6\n"
  name = "{a}Whi{b}te{space.text}{c} spirit{d}"
  expect parse("{start}{name} 80 7 13") fails :on_line(11, :repeated_solvent(_))
  expect parse("{start}{a}{space.text}{b} 80 7 13") fails :on_line(11, :not_a_solvent)
  expect parse("{start}{name}s 80 7 13").solvents.size == 2
}

test "a patch's names match whatever their case, spacing and invisible characters" (
  space: Space,
  unseen: Unseen,
) {
  line = `30% ~WHI~TE ~ spirit~ + 70% ~" stock  ""a"" + ETHANOL~ "~`
  expect patches_in(line.replace(" ", space.text).replace("~", unseen.text)) == [[30, 0, 0, 70]]
}

// Ways to write a letter. Two are the same letter just if they have the same number.
table Letter      | text: Str        | number: Int {
  small_i         | "i"              | 0
  capital_i       | "I"              | 0
  dotless_i       | "\u{131}"        | 0
  dotted_i        | "\u{130}"        | 0
  capital_and_dot | "I\u{307}"       | 0
  small_and_dot   | "i\u{307}"       | 0
  circumflex_i    | "\u{ce}"         | 1
  on_dotless_i    | "\u{131}\u{302}" | 1
  on_dotted_i     | "\u{130}\u{302}" | 1
  ogonek_i        | "\u{12f}"        | 2
  under_dotted_i  | "\u{130}\u{328}" | 2
  small_z         | "z"              | 3
  dotted_z        | "\u{17c}"        | 4
  z_and_dot       | "Z\u{307}"       | 4
  capital_sigma   | "\u{3a3}"        | 5
  final_sigma     | "\u{3c2}"        | 5
}

test "names match just when they have the same letters, as repeats and in patches" (
  around: [Letter; 2],
) {
  for letter in Letter.all {
    for other in Letter.all {
      first = "{around[0].text}{letter.text}{around[1].text}"
      second = "{around[0].text}{other.text}{around[1].text}"
      start = "{regions}[solvents]\n{first} 90 4 6\n"
      (as_solvent, as_patch) = ("{start}{second} 80 7 13", "{start}[patches]\n100% {second}")
      if letter.number == other.number {
        expect parse(as_solvent) fails :on_line(11, :repeated_solvent(_))
        expect parse(as_patch).solvents[0].name == first
      } else {
        expect parse(as_solvent).solvents[1].name == second
        expect parse(as_patch) fails :on_line(12, :unknown_solvent(_))
      }
    }
  }
}

test "case is ignored in a Turkish name, which prints as I spelled it" with scenarios {
  with_tool(() => {
    input = portrait_with("100% izopropanol").replace("Isopropanol", "İzopropanol")
    report = report_of("--margin 5 --top 2", input)
    expect report.lines().has("   a       2.53  41.00  18.00  41.00  in margin  100% İzopropanol")
    expect report.ends_with("70% White spirit + 10% Toluene + 20% İzopropanol\n")

    repeated = input.replace("\nEthanol", "\nizopropanol 41 18 41\nEthanol")
    expect run_command("--margin 5", input: repeated)
      == refusal("line 9: there's already a solvent called \"izopropanol\"")
  })
}

test "a name can't send control codes to the terminal" with scenarios {
  with_tool(() => {
    hostile = two_solvents.replace("Mild", "Mi\u{1b}[2Jld")
    expect not run_command("--margin 5", input: hostile).stdout.contains("\u{1b}")
    expect not report_of("--margin 5 --batch 5", hostile).contains("\u{1b}")
    expect not run_command("--margin 5", input: "[\u{1b}]").stderr.contains("\u{1b}")
  })
}

test "direction marks and control characters are left out of the report" with scenarios {
  with_tool(() => {
    plain = portrait_with("80% White spirit + 20% Ethanol")
    pasted = plain
      .replace("\nWhite", "\nWhi\u{7}te")
      .replace("\nToluene", "\n\u{2068}Toluene\u{2069}")
      .replace("\nEthanol", "\n\u{202a}Ethanol\u{202c}")
    options = "--margin 5 --top 2 --batch 5"
    expect report_of(options, pasted) == report_of(options, plain)
  })
}

// Persian is misspelled without its non-joiners.
test "an invisible character that does no harm is printed as it was written" {
  name: Text = "Ethan{each("\u{ad}", "\u{200b}", "\u{200c}", "\u{200d}", "\u{fe0f}")}ol"
  expect check_list_pastes_back([copy name], 100).count(" {name}\n") == 3
}
