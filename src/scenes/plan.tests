// What --plan prints, with and without --yes-from.
import server/scenarios { CommandResult, main_host, run_command, write_file }
import ./setup { empty_files, expect_stopped, plan_marked, with_archive, with_two_orphans }

test "a plan has the survey's exit status" with scenarios {
  with_archive([("locked/a.mp3", ""), ("duga.txt", ""), ("x/duga.mp3", "")], () => {
    expect run_command("--plan top") == CommandResult { stdout: "yes\tduga.txt\tx/duga.mp3\n" }
    expect run_command("--plan x").exit_code == 2
    main_host().edit_disk(disk => { disk.denied = ["top/locked"] })
    result = run_command("--plan top")
    expect result.exit_code == 1 and result.stderr.contains("incomplete")
    expect result.stdout == "yes\tduga.txt\tx/duga.mp3\n"
  })
}

test "--yes-from marks the lines that have its points" with scenarios {
  (options, marks) = each(
    ("--plan --yes-from 74", "yes ? ? ? ?"),
    ("--yes-from 73 --plan", "yes ? yes yes ?"),
    ("--plan", "yes ? yes yes ?"),
    ("--plan --yes-from=36", "yes ? yes yes ?"),
    ("--plan --yes-from 35", "yes ? yes yes yes"),
    ("--plan --yes-from 80 --yes-from 35", "yes ? yes yes yes"),
    ("--plan --yes-from 25", "yes yes yes yes yes"),
  )
  paths = [
    "box/sj 1.txt",
    "box/sj 2.txt",
    "box/Soundiata 1.mp3",
    "box/Soundiata 2.mp3",
    "loose/sj 3.txt",
    "loose/sj 3.bm.srt",
    "Kela/Soundiata 3.mp3",
    "desk/Kaira Siramori.txt",
    "Kita/Kaira mariage.mp3",
    "shelf/Duga Kangaba veillee.txt",
    "Segou/Duga Kangaba bapteme.mp3",
    "attic/Boloba.txt",
  ]
  with_archive(empty_files(paths), () => {
    write_file("top/cahier/Lamban.txt", "Taille : 1234 octets\n")
    write_file("top/phone/Lamban.m4a", "x".repeat(1234))
    expect run_command("{options} top") == plan_marked(marks, [
      "cahier/Lamban.txt > phone/Lamban.m4a",
      "desk/Kaira Siramori.txt > Kita/Kaira mariage.mp3",
      "loose/sj 3.bm.srt > Kela/Soundiata 3.mp3",
      "loose/sj 3.txt > Kela/Soundiata 3.mp3",
      "shelf/Duga Kangaba veillee.txt > Segou/Duga Kangaba bapteme.mp3",
    ])
  })
}

test "--yes-from leaves a listen where a better recording already has its own" with scenarios {
  (points, marks) = each((25, "yes ?"), (60, "yes ?"), (1000, "? ?"))
  paths = [
    "Kela/Janjon.mp3",
    "Kela/Janjon.txt",
    "loose/Janjon.txt",
    "phone/Janjon mariage.mp3",
    "desk/Taara.txt",
    "Kita/Taara.mp3",
  ]
  with_archive(empty_files(paths), () => {
    expect run_command("--plan --yes-from {points} top") == plan_marked(marks, [
      "desk/Taara.txt > Kita/Taara.mp3",
      "loose/Janjon.txt > phone/Janjon mariage.mp3",
    ])
  })
}

test "--yes-from takes only a whole number from 25 to 1000, and only with --plan" with scenarios {
  with_two_orphans(() => {
    for value in [
      "24", "1001", "0", "-80", "80.5", "8e1", "0x50", "many", "", "99999999999999999999",
    ] {
      expect_stopped("--plan --yes-from {value} top", "--yes-from")
      expect_stopped("--yes-from={value} --plan top", "--yes-from")
    }

    expect_stopped("--plan --yes-from 24 --yes-from 80 top", "--yes-from")
    expect_stopped("--yes-from --plan top", "--yes-from")
    expect_stopped("--plan top --yes-from", "--yes-from")
    for rest in ["top", "--apply plan top", "--undo top", ""] {
      expect_stopped("--yes-from 80 {rest}", "--yes-from needs --plan")
      expect_stopped("--yes-from 50 {rest}", "--yes-from needs --plan")
    }

    expect run_command("--help").stdout.contains("--yes-from POINTS")
  })
}
