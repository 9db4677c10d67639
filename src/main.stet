// The command: reads a study, searches it and prints the report.
import cli
import io
import system
import ./blends { IngredientCount, Plan, Step }
import ./input
import ./ladder { Limit }
import ./pipette { Batch }
import ./report
import ./teas { Length }

// Lists solvent mixtures that lie in a varnish's region of the Teas triangle and stay clear of the
// paint's. FILE, or standard input, has three sections. Under [solvents], each line is a name and
// its dispersion, polar and hydrogen bonding shares. Under [varnish] and [paint], each line is the
// three shares of a corner, in order around the outline. Under an optional fourth, [patches], each
// line is the recipe of a patch that you've made, as the list prints one.
data Options {
  file: cli.FileOrDash?,
  margin: Length,  // how far to stay from the paint region; a side is 100 long
  step: Step = 10,  // blend in steps of this percentage, which has to divide 100
  ingredients: IngredientCount = 3,  // the most solvents in one blend
  top: Limit = 10,  // the most candidates to list
  spacing: Length?,  // list only mixtures more than this far from each other and from patches
  batch: Batch?,  // show what to measure out to mix this many millilitres of each candidate
}

Options is cli.Cli { file as "FILE" }

fn report_error(exit_code: u8, message: Str) -> u8 {
  io.report(exit_code, "solvent-ladder: {system.unquoted_line(message)}")
}

fn main() -> u8 {
  // The search is given the study that was read, and the margin and options that were asked for.
  claim before ladder.search(searched, margin, tried, limit, spacing) {
    (any input.parse(_) returned parsed { parsed == searched })
      and any cli.read<Options>(_, _, _, _, _) returned asked {
        margin == asked.margin
          and limit == asked.top
          and spacing == asked.spacing
          and tried.step == asked.step
          and tried.max_ingredients == asked.ingredients
      }
  }

  // The report is of what that search found.
  claim before report.render(reported, margin, tried, listed, _) {
    last ladder.search(reported, margin, tried, _, _) returned best and best == listed
  }

  // Its amounts are for the batch that was asked for.
  claim before report.render(_, _, _, _, batch) {
    any cli.read<Options>(_, _, _, _, _) returned asked { batch == asked.batch }
  }

  options = cli.read<Options>("solvent-ladder", reject_repeats: true) catch e {
    return cli.report(e)
  }

  contents = io.reader_or_stdin(options.file?.path()).read_all() catch e {
    return report_error(2, "{e}")
  }

  study = input.parse(contents) catch mistake { return report_error(2, mistake.message()) }
  plan = Plan { step: options.step, max_ingredients: options.ingredients }
  found = ladder.search(study, options.margin, plan, options.top, options.spacing)
  text = report.render(study, options.margin, plan, found, options.batch)
  io.with_stdout(add => add(text)) catch e {
    return report_error(3, "the output is incomplete: {e}")
  }

  0
}
