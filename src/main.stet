import cli
import io
import ./report
import ./scan
import ./survey

// The survey only ever reads.
claim never uses files except [files.read]

// Proposes which recordings the orphaned transcripts and notes below FOLDER belong to. It changes
// nothing.
data Options { folder: cli.File }

Options is cli.Cli { folder as "FOLDER" }

fn main() -> u8 {
  options = cli.read<Options>("reunite") catch e { return cli.report(e) }
  files = scan.read_archive(options.folder.path()) catch e { return io.report(2, "reunite: {e}") }
  text = report.render(files, survey.take_survey(files))
  io.with_stdout(add => add(text)) catch e {
    return io.report(3, "reunite: the report is incomplete: {e}")
  }

  if files.problems.is_empty() { return 0 }
  io.report(1, "reunite: part of the archive couldn't be read, so the survey is incomplete")
}
