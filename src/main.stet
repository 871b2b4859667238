import cli
import io
import ./moves { Outcome, Turn }
import ./plan
import ./record
import ./report
import ./scan
import ./survey
import ./verdicts { enough_to_propose }

// No command writes or removes any file but the record, and no move replaces anything, except as
// README.md says of a disk that has no exclusive rename.
claim never uses files except [
  files.read,
  io.Folder.open_to_edit,
  io.Folder.lock,
  io.Folder.sync,
  io.Folder.make_folders,
  io.Folder.rename_new,
  record.Record.save,
]

type YesFrom = Int where 25 <= it <= 1000, "has to be from 25 to 1000"

// Proposes which recordings the orphaned transcripts and notes below FOLDER belong to. Run it as
// `reunite FOLDER` or with `--plan FOLDER`, which only read, or with `--apply PLAN FOLDER` or
// `--undo FOLDER`, which move companions. A plan marks yes from 50 points unless `--yes-from` is
// given, and always leaves close calls as ?.
data Options {
  plan: Bool,               // print a plan to edit, in place of the report
  yes_from: List<YesFrom>,  // with --plan, the points that earn a yes, from 25 to 1000
  apply: Bool,              // move the companions that PLAN marks yes
  undo: cli.File?,          // take back the latest apply
  first: cli.File?,
  second: cli.File?,
}

// A survey's FOLDER is `first`, so that the limits in package.stet can let it only be read.
Options is cli.Cli {
  yes_from as "--yes-from POINTS", undo as "--undo FOLDER", first as "PLAN", second as "FOLDER"
}

const usage: LogLine = "expected FOLDER, --plan FOLDER, --apply PLAN FOLDER or --undo FOLDER"

fn print_survey(top: Path, as_plan: Bool, yes_from: YesFrom) -> u8 {
  claim never uses files except [files.read]

  files = scan.read_archive(top) catch e { return io.report(2, "reunite: {e}") }
  found = survey.take_survey(files, vets_weak_fits: yes_from < enough_to_propose)
  text = if as_plan { plan.render(files, found, yes_from) } else { report.render(files, found) }
  io.with_stdout(add => add(text)) catch e {
    return io.report(3, "reunite: the {if as_plan { "plan" } else { "report" }} is incomplete: {e}")
  }

  if files.problems.is_empty() { return 0 }
  io.report(1, "reunite: part of the archive couldn't be read, so the survey is incomplete")
}

fn print_outcomes(outcomes: [Outcome]) -> u8 {
  io.with_stdout(add => add(moves.render(outcomes))) catch e {
    return io.report(3, "reunite: the list of moves is incomplete: {e}")
  }

  if outcomes.any(outcome => outcome is :left(_, _)) { 1 } else { 0 }
}

fn apply(plan_path: Path, top: Path) -> u8 {
  turn = Turn(top)
  requests = moves.read_plan(plan_path)
  files = scan.read_tree(top)
  if not files.problems.is_empty() { Log.line("reunite: part of the archive couldn't be read") }
  print_outcomes(turn.apply(requests, files))
}

fn undo(top: Path) -> u8 {
  turn = Turn(top)
  print_outcomes(turn.undo())
}

fn main() -> u8 {
  options = cli.read<Options>("reunite") catch e { return cli.report(e) }
  if not options.yes_from.is_empty() and not options.plan {
    return cli.report(cli.invalid("reunite", "--yes-from needs --plan"))
  }

  // The option is a list so that each value is checked, if it's repeated.
  yes_from = options.yes_from.last() else enough_to_propose
  {
    match (options.plan, options.apply, options.undo, options.first, options.second) {
      (as_plan, false, none, some(top), none) => print_survey(top.path(), as_plan, yes_from)
      (false, true, none, some(plan_file), some(top)) => apply(plan_file.path(), top.path())
      (false, false, some(top), none, none) => undo(top.path())
      else => cli.report(cli.invalid("reunite", usage))
    }
  } catch e {
    io.report(2, "reunite: nothing was moved: {e}")
  }
}
