// Sample input for the tests that run the whole command, and short ways to look at its answer.
import server/scenarios { CommandResult, run_command }

// Every blend has a polar share of 20, and its clearance is 40 less its hydrogen share.
pub const two_solvents = """
  [solvents]
  Mild 80 20 0
  Harsh 32 20 48
  [varnish]
  80 10 10
  60 30 10
  20 30 50
  40 10 50
  [paint]
  50 0 50
  30 40 30
  0 40 60
  10 0 90
  """

pub const portrait: Str = embed "../examples/portrait.txt"

pub fn portrait_with(patches: Str) -> Text { "{portrait}[patches]\n{patches}" }

pub fn with_portrait_outlines(shelf: Str) -> Text {
  (_, some(outlines)) = portrait.cut_text("[varnish]") else panic("it has one")
  "[solvents]\n{shelf}\n[varnish]{outlines}"
}

pub fn report_of(arguments: Str, input: Str) -> Text {
  result = run_command(arguments, input: input)
  expect result.exit_code == 0 and result.stderr == ""
  result.stdout
}

// The report, from its summary on.
pub fn findings(arguments: Str, input: Str = "") -> Text {
  report = report_of(arguments, input)
  (_, some(rest)) = report.cut_text("Tried ") else panic("every report has a summary")
  "Tried {rest.trim_end()}"
}

// Bad input exits with 2, and gets this message and no report.
pub fn refusal(message: Str) -> CommandResult {
  CommandResult { exit_code: 2, stderr: "solvent-ladder: {message}\n" }
}
