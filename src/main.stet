import cli
import io
import ./plan
import ./report
import ./scan
import ./survey

// The survey only ever reads.
claim never uses files except [files.read]

// Proposes which recordings the orphaned transcripts and notes below FOLDER belong to. It changes
// nothing.
data Options {
  plan: Bool,  // print a plan to edit, in place of the report
  folder: cli.File,
}

Options is cli.Cli { folder as "FOLDER" }

fn print_survey(top: Path, as_plan: Bool) -> u8 {
  files = scan.read_archive(top) catch e { return io.report(2, "reunite: {e}") }
  found = survey.take_survey(files)
  text = if as_plan { plan.render(files, found.verdicts) } else { report.render(files, found) }
  io.with_stdout(add => add(text)) catch e {
    return io.report(3, "reunite: the {if as_plan { "plan" } else { "report" }} is incomplete: {e}")
  }

  if files.problems.is_empty() { return 0 }
  io.report(1, "reunite: part of the archive couldn't be read, so the survey is incomplete")
}

fn main() -> u8 {
  options = cli.read<Options>("reunite") catch e { return cli.report(e) }
  print_survey(options.folder.path(), as_plan: options.plan)
}
