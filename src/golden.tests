// Compares whole reports, plot and all, with those in golden/.
import server/scenarios
import ./command { portrait, portrait_with, report_of, with_portrait_outlines }
import ./main { with_tool }

const amounts_report: Str = embed "golden/amounts.txt"
const many_marks_report: Str = embed "golden/many_marks.txt"
const persian_patch_report: Str = embed "golden/persian_patch.txt"
const portrait_report: Str = embed "golden/portrait.txt"

test "a whole report has amounts for just the rows that can be measured" with scenarios {
  with_tool(() => {
    expect report_of("--margin 5 --step 5 --top 6 --batch 5", portrait) == amounts_report
  })
}

test "a whole report has more ranks than digits, and more solvents than letters" with scenarios {
  shelf = List.filled_by(7, n => "Stock {n + 1} {78 - 3 * n} 8 {14 + 3 * n}")
    + List.filled_by(20, n => "Stock {n + 8} {74 - 3 * n} 13 {13 + 3 * n}")
  input = with_portrait_outlines(shelf.join("\n"))
  with_tool(() => {
    expect report_of("--margin 3 --ingredients 1 --top 11", input) == many_marks_report
  })
}

test "a whole report is the same with other line endings, spaces and capitals" with scenarios {
  edited = "\u{feff}{portrait}"
    .replace("Toluene         ", "Toluene\u{a0}")
    .replace("[paint]\n", "[PAINT]\u{2028}# second swab\r")
    .replace("\n", "\r\n")
  with_tool(() => {
    expect report_of("--margin 5 --top 2", portrait) == portrait_report
    expect report_of("--margin 5 --top 2", edited) == portrait_report
  })
}

test "a whole report keeps a Persian name's non-joiner, though a patch omits it" with scenarios {
  (ethyl, alcohol) = ("اتیل", "الکل")
  input = portrait_with("30% {ethyl}{alcohol} + 70% White spirit\n")
    .replace("Ethanol", "{ethyl}\u{200c}{alcohol}")
  with_tool(() => {
    expect report_of("--margin 5 --top 2", input) == persian_patch_report
  })
}
