// What the scenes in this folder share. Each runs the real main on a simulated machine.
import server/scenarios { CommandResult, main_host, run_command, write_file }
import ../helpers { plan_line, plan_of_yeses }
import ../main

// Runs a scene on a machine with these files in the folder "top".
pub fn with_archive(files: [(Str, Str)], scene: fn()) {
  scenarios.run(main.main, autostart: false, () => {
    for (path, contents) in files { write_file("top/{path}", contents) }
    scene()
  })
}

pub fn empty_files(paths: [Str]) -> List<(Str, Str)> { paths.map(path => (path, "")) }

pub fn expect_report(files: [(Str, Str)], expected: Str) {
  with_archive(files, () => {
    expect run_command("top") == CommandResult { stdout: "{expected}\n" }
  })
}

// The contents of each file on the machine that isn't hidden.
pub fn files_now() -> Map<Text, List<u8>> {
  var files = main_host().edit_disk(disk => copy disk.files)
  files.retain((path, _) => not path.contains("/."))
  files
}

// Each line is a companion, " > " and a recording.
pub fn write_plan(lines: [Str], path: Str = "plan") { write_file(path, plan_of_yeses(lines)) }

pub fn ended(exit_code: Int, lines: [Str]) -> CommandResult {
  CommandResult { exit_code, stdout: lines.join("\n") + "\n" }
}

// Each line is a companion, " > " and a recording, and `marks` has a word for each.
pub fn plan_marked(marks: Str, lines: [Str]) -> CommandResult {
  var stdout = ""
  for at, mark in marks.words().list() { stdout.add(plan_line(mark, lines[at])) }
  CommandResult { stdout }
}

pub fn expect_stopped(command: Str, message: Str) {
  before = files_now()
  result = run_command(command)
  expect result.exit_code == 2 and result.stdout == "" and result.stderr.contains(message)
  expect files_now() == before
}

const two_orphans = [
  ("box/Duga.txt", "vulture"),
  ("box/Sori.txt", "king"),
  ("Kela/Duga.mp3", "sound"),
  ("Kita/Sori.mp3", "noise"),
]

// Runs a scene in which "plan" would move both orphans.
pub fn with_two_orphans(scene: fn()) {
  with_archive(two_orphans, () => {
    write_plan(["box/Duga.txt > Kela/Duga.mp3", "box/Sori.txt > Kita/Sori.mp3"])
    scene()
  })
}
