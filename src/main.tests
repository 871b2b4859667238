// These tests run the real main on a simulated machine.
import server/scenarios { CommandResult, main_host, run_command, start_command, write_file }

// Runs a scene on a machine with these files in the folder "top".
fn with_archive(files: [(Str, Str)], scene: fn()) {
  scenarios.run(main, autostart: false, () => {
    for (path, contents) in files { write_file("top/{path}", contents) }
    scene()
  })
}

fn expect_report(files: [(Str, Str)], expected: Str) {
  with_archive(files, () => {
    expect run_command("top") == CommandResult { stdout: "{expected}\n" }
  })
}

test "companions beside a recording of their name are left alone" with scenarios {
  files = [
    ("a/Kouyaté.MP3", ""),
    ("a/kouyate\u{301}.txt", ""),
    ("a/Kouyaté.fr.srt", ""),
    ("a/Kouyaté.MP3.bm.srt", ""),
    ("a/lost.txt", ""),
    ("a/cover.jpg", ""),
    ("a/._lost.mp3", ""),
    (".Trash-1000/lost.txt", ""),
  ]
  expect_report(files, """
    1 recording and 4 companions: 3 still together, 1 orphaned.

    NO RECORDING FOUND (1)
      a/lost.txt (notes)
    """)
}

test "two companions of a kind that are already there both stay" with scenarios {
  files = [("a.mp3", ""), ("a.srt", ""), ("a.vtt", ""), ("A.mp3", ""), ("A.srt", "")]
  expect_report(files, """
    2 recordings and 3 companions: 3 still together, 0 orphaned.

    ALREADY MORE THAN ONE OF A KIND AND LANGUAGE (1)
      a.mp3
        has a.srt (transcript)
        has a.vtt (transcript)
    """)
}

test "a name can't forge a line or steer the terminal" with scenarios {
  expect_report([("a\n\u{1b}[2J\\.txt", "")], """
    0 recordings and 1 companion: 0 still together, 1 orphaned.

    NO RECORDING FOUND (1)
      a\\x0a\\x1b[2J\\\\.txt (notes)
    """)
}

test "a folder that can't be read is reported, and the rest is surveyed" with scenarios {
  with_archive([("locked/a.mp3", ""), ("z.mp3", "")], () => {
    main_host().edit_disk(disk => { disk.denied = ["top/locked"] })
    result = run_command("top")
    expect result.exit_code == 1 and result.stderr.contains("incomplete")
    expect result.stdout == """
      1 recording and 0 companions: 0 still together, 0 orphaned.

      COULD NOT BE READ, SO THIS SURVEY IS INCOMPLETE (1)
        locked: access is denied

      """
  })
}

test "the operand has to be a folder" with scenarios {
  with_archive([("a.mp3", "")], () => {
    expect run_command("x")
      == CommandResult { exit_code: 2, stderr: "reunite: \"x\": no such file or folder\n" }
    expect run_command("top/a.mp3").exit_code == 2
    expect run_command("").exit_code == 2
    expect run_command("--help").stdout.contains("usage")
  })
}

test "a reader that goes away ends the tool with 141" with scenarios {
  with_archive([("a.mp3", "")], () => {
    process = start_command("top")
    process.close_output()
    expect process.wait_for_exit(1m) == 141
  })
}
