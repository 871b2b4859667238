// These tests run the real main on a simulated machine.
import server/scenarios { CommandResult, main_host, run_command, start_command, write_file }

// Runs a scene on a machine with these files in the folder "top".
fn with_archive(files: [(Str, Str)], scene: fn()) {
  scenarios.run(main, autostart: false, () => {
    for (path, contents) in files { write_file("top/{path}", contents) }
    scene()
  })
}

fn expect_report(files: [(Str, Str)], expected: Str) {
  with_archive(files, () => {
    expect run_command("top") == CommandResult { stdout: "{expected}\n" }
  })
}

test "companions beside a recording of their name are left alone" with scenarios {
  files = [
    ("a/Kouyaté.MP3", ""),
    ("a/kouyate\u{301}.txt", ""),
    ("a/Kouyaté.fr.srt", ""),
    ("a/Kouyaté.MP3.bm.srt", ""),
    ("a/lost.txt", ""),
    ("a/cover.jpg", ""),
    ("a/._lost.mp3", ""),
    (".Trash-1000/lost.txt", ""),
  ]
  expect_report(files, """
    1 recording and 4 companions: 3 still together, 0 to reunite, 0 to settle by listening, 1 unmatched.

    NO RECORDING FOUND
      a/lost.txt (notes)
    """)
}

test "deleted recordings and Word's lock files are left out" with scenarios {
  files = [
    "box/Duga.docx", "box/~$Duga.docx", "x/Duga.mp3", "$Recycle.Bin/S-1-5/Duga.mp3",
    "RECYCLER/S-1-5/Duga.mp3",
  ]
  expect_report(files.map(path => (path, "")), """
    1 recording and 1 companion: 0 still together, 1 to reunite, 0 to settle by listening, 0 unmatched.

    PROPOSED REUNIONS
      box/Duga.docx (notes)
        -> x/Duga.mp3 [75 points]
           +35  the names share "Duga"
           +40  the names are the same
    """)
}

test "a pair with different names is listed, with the reason" with scenarios {
  expect_report([("a/duga.txt", ""), ("a/Duga 1998.mp3", "")], """
    1 recording and 1 companion: 1 still together, 0 to reunite, 0 to settle by listening, 0 unmatched.

    STILL TOGETHER UNDER DIFFERENT NAMES
      a/duga.txt (notes)
        == Duga 1998.mp3: the recording's name has all of the old name
    """)
}

test "the habits are listed, and cited as evidence" with scenarios {
  paths = [
    "a/sj 1.txt", "a/sj 2.txt", "a/Sunjata 1.mp3", "a/Sunjata 2.mp3", "b/sj 7.txt",
    "x/Sunjata 7.mp3",
  ]
  with_archive(paths.map(path => (path, "")), () => {
    printed = run_command("top").stdout
    habit = `writing "Sunjata" for "sj" (2 pairs)`
    expect printed.contains("RENAMING HABITS\n  {habit}\n")
    expect printed.contains("+73  the new name follows the habit of {habit}\n")
  })
}

test "two companions of a kind that are already there both stay" with scenarios {
  files = [("a.mp3", ""), ("a.srt", ""), ("a.vtt", ""), ("A.mp3", ""), ("A.srt", "")]
  expect_report(files, """
    2 recordings and 3 companions: 3 still together, 0 to reunite, 0 to settle by listening, 0 unmatched.

    ALREADY MORE THAN ONE OF A KIND AND LANGUAGE
      a.mp3
        has a.srt (transcript)
        has a.vtt (transcript)
    """)
}

test "notes for each format of a recording aren't doubles" with scenarios {
  paths = [
    "box/Duga.mp3.txt", "box/Duga.wav.txt", "box/Duga.mp3", "box/Duga.wav",
    "box/Kaira.mp3", "box/Kaira.wav", "box/Kaira.mp3.txt", "box/Kaira.txt",
  ]
  expect_report(paths.map(path => (path, "")), """
    4 recordings and 4 companions: 4 still together, 0 to reunite, 0 to settle by listening, 0 unmatched.

    ALREADY MORE THAN ONE OF A KIND AND LANGUAGE
      box/Kaira.mp3
        has box/Kaira.mp3.txt (notes)
        has box/Kaira.txt (notes)
    """)
}

test "each verdict is explained" with scenarios {
  // Each case has a folder of its own, so that no neighbor settles it.
  files = [
    "a/duga.fr.srt", "a/duga.txt", "x/Duga.mp3",
    "b/janjon.txt", "x/janjon.mp3", "y/janjon.mp3",
    "c/kaira.txt", "g/kaira.txt", "x/kaira.mp3",
    "d/lamban.txt", "x/lamban.mp3", "x/lamban.txt",
    "e/tara kela.txt", "x/tara kita.mp3",
    "h/tutu jara.txt", "i/tutu.txt", "x/tutu jara.mp3",
    "f/yiri.txt", "x/yiri.mp3", "x/yiri.txt", "y/yiri kita.mp3",
  ]
  expect_report(files.map(path => (path, "")), """
    9 recordings and 12 companions: 2 still together, 3 to reunite, 5 to settle by listening, 2 unmatched.

    PROPOSED REUNIONS
      a/duga.fr.srt (transcript, fr)
      a/duga.txt (notes)
        -> x/Duga.mp3 [75 points]
           +35  the names share "duga"
           +40  the names are the same

      h/tutu jara.txt (notes)
        -> x/tutu jara.mp3 [85 points]
           +45  the names share "tutu", "jara"
           +40  the names are the same

    TO SETTLE BY LISTENING
      b/janjon.txt (notes)
        These fit equally well, so none is chosen.
        ?? x/janjon.mp3 [75 points]
           +35  the names share "janjon"
           +40  the names are the same
        ?? y/janjon.mp3 [75 points]
           +35  the names share "janjon"
           +40  the names are the same

      c/kaira.txt (notes)
        g/kaira.txt fits the same place equally well.
        ?? x/kaira.mp3 [75 points]
           +35  the names share "kaira"
           +40  the names are the same

      e/tara kela.txt (notes)
        There's too little evidence to propose this.
        ?? x/tara kita.mp3 [25 points]
           +35  the names share "tara"
           -10  each name has a word that the other lacks

      f/yiri.txt (notes)
        x/yiri.mp3 fits better, but already has its own.
        ?? y/yiri kita.mp3 [65 points]
           +35  the names share "yiri"
           +30  the recording's name has all of the old name

      g/kaira.txt (notes)
        c/kaira.txt fits the same place equally well.
        ?? x/kaira.mp3 [75 points]
           +35  the names share "kaira"
           +40  the names are the same

    NO RECORDING FOUND
      d/lamban.txt (notes)
        It fits x/lamban.mp3, which already has its own.

      i/tutu.txt (notes)
        It fits x/tutu jara.mp3, but h/tutu jara.txt fits that better.
    """)
}

test "part II isn't taken for part I" with scenarios {
  files = [("box/Sunjata partie II.txt", ""), ("Kela/Sunjata partie I.mp3", "sound")]
  expect_report(files, """
    1 recording and 1 companion: 0 still together, 0 to reunite, 0 to settle by listening, 1 unmatched.

    NO RECORDING FOUND
      box/Sunjata partie II.txt (notes)
    """)
}

test "part II is part 2, and is quoted as it's written" with scenarios {
  files = [
    ("box/Sunjata II.txt", ""),
    ("box/Sunjata I.mp3", "sound"),
    ("Kela/Sunjata 2.mp3", "sound"),
  ]
  expect_report(files, """
    2 recordings and 1 companion: 0 still together, 1 to reunite, 0 to settle by listening, 0 unmatched.

    PROPOSED REUNIONS
      box/Sunjata II.txt (notes)
        -> Kela/Sunjata 2.mp3 [83 points]
           +43  the names share "Sunjata", "II"
           +40  the names are the same
    """)
}

test "Roman numerals are read in any case" with scenarios {
  files = [
    ("box/Fakoli III.txt", ""),
    ("box/Fakoli III.mp3", "sound"),
    ("box/Fakoli IV.txt", ""),
    ("Kela/fakoli_iv.mp3", "sound"),
    ("Kela/fakoli_v.mp3", "sound"),
  ]
  expect_report(files, """
    3 recordings and 2 companions: 1 still together, 1 to reunite, 0 to settle by listening, 0 unmatched.

    PROPOSED REUNIONS
      box/Fakoli IV.txt (notes)
        -> Kela/fakoli_iv.mp3 [73 points]
           +33  the names share "Fakoli", "IV"
           +40  the names are the same
    """)
}

test "notes go to the recording that they name, and not to the one beside them" with scenarios {
  files = [
    ("box/notes.txt", "Fichier : Kaira.mp3\n"),
    ("box/Duga.mp3", "sound"),
    ("Kela/Kaira.mp3", "sound"),
  ]
  expect_report(files, """
    2 recordings and 1 companion: 0 still together, 1 to reunite, 0 to settle by listening, 0 unmatched.

    PROPOSED REUNIONS
      box/notes.txt (notes)
        -> Kela/Kaira.mp3 [75 points]
           +35  with the file name that the companion gives, the names share "Kaira"
           +40  the names are the same
    """)
}

test "a recording of the very name is shown beside the one that was guessed" with scenarios {
  files = [("box/Duga.txt", ""), ("box/Duga répétition.mp3", "sound"), ("Kela/Duga.mp3", "sound")]
  expect_report(files, """
    2 recordings and 1 companion: 0 still together, 0 to reunite, 1 to settle by listening, 0 unmatched.

    TO SETTLE BY LISTENING
      box/Duga.txt (notes)
        These fit equally well, so none is chosen.
        ?? Kela/Duga.mp3 [75 points]
           +35  the names share "Duga"
           +40  the names are the same
        ?? box/Duga répétition.mp3 [70 points]
           +35  the names share "Duga"
           +30  the recording's name has all of the old name
            +5  it lies in the companion's folder
    """)
}

test "a guess stands if the namesake has no room, or the name has no word" with scenarios {
  files = [
    ("box/Duga.txt", ""),
    ("box/Duga répétition.mp3", "sound"),
    ("Kela/Duga.mp3", "sound"),
    ("Kela/Duga.txt", ""),
    ("box/REC001.txt", ""),
    ("box/REC001 Kaira.mp3", "sound"),
    ("phone/REC001.mp3", "sound"),
  ]
  expect_report(files, """
    4 recordings and 3 companions: 3 still together, 0 to reunite, 0 to settle by listening, 0 unmatched.

    STILL TOGETHER UNDER DIFFERENT NAMES
      box/Duga.txt (notes)
        == Duga répétition.mp3: the recording's name has all of the old name

      box/REC001.txt (notes)
        == REC001 Kaira.mp3: the recording's name has all of the old name
    """)
}

test "a language line with a region, or any code, fills that language's place" with scenarios {
  files = [
    ("box/Duga.vtt", "WEBVTT\nLanguage: fr-FR\n"),
    ("box/Duga.srt", "Language: de\n"),
    ("Kela/Duga.mp3", "sound"),
    ("Kela/Duga.fr.srt", ""),
    ("Kela/Duga.de.srt", ""),
  ]
  expect_report(files, """
    1 recording and 4 companions: 2 still together, 0 to reunite, 0 to settle by listening, 2 unmatched.

    NO RECORDING FOUND
      box/Duga.srt (transcript, de)
      box/Duga.vtt (transcript, fr)
        It fits Kela/Duga.mp3, which already has its own.
    """)
}

test "a language line may end in a full stop or a remark" with scenarios {
  files = [
    ("box/Duga.sbv", "Langue : Bambara.\n"),
    ("box/Duga.srt", "Langue : français (traduit du bambara)\n"),
    ("box/Duga.vtt", "Langue : en bambara\n"),
    ("Kela/Duga.mp3", "sound"),
  ]
  expect_report(files, """
    1 recording and 3 companions: 0 still together, 3 to reunite, 0 to settle by listening, 0 unmatched.

    PROPOSED REUNIONS
      box/Duga.sbv (transcript, bm)
      box/Duga.srt (transcript, fr)
      box/Duga.vtt (transcript)
        -> Kela/Duga.mp3 [75 points]
           +35  the names share "Duga"
           +40  the names are the same
    """)
}

test "one cassette's notes don't go to the next cassette" with scenarios {
  sound = "x".repeat(1200)
  files: List<(Str, Str)> = [
    ("Cassette 12/Face A.txt", "Taille : 1,2 Ko\n"),
    ("Cassette 13/Face A.mp3", sound),
    ("Sunjata 1/Piste 1.txt", ""),
    ("Sunjata 2/Piste 1.mp3", "sound"),
  ]
  expect_report(files, """
    2 recordings and 2 companions: 0 still together, 0 to reunite, 1 to settle by listening, 1 unmatched.

    TO SETTLE BY LISTENING
      Cassette 12/Face A.txt (notes)
        There's too little evidence to propose this.
        ?? Cassette 13/Face A.mp3 [30 points]
             0  the names don't count, as each has a different number
           +30  Face A.txt says 1,2 Ko, and the recording has 1,200 bytes

    NO RECORDING FOUND
      Sunjata 1/Piste 1.txt (notes)
    """)
}

test "a name still counts in an unlike folder, or if it has a word" with scenarios {
  sound = "x".repeat(1200)
  files: List<(Str, Str)> = [
    ("Cassette 12/Face A.txt", "Taille : 1,2 Ko\n"),
    ("Cassette 13/Face A.mp3", sound),
    ("phone/Face A.mp3", sound),
    ("Bande 1/Duga.txt", ""),
    ("Bande 2/Duga.mp3", "sound"),
  ]
  expect_report(files, """
    3 recordings and 2 companions: 0 still together, 2 to reunite, 0 to settle by listening, 0 unmatched.

    PROPOSED REUNIONS
      Bande 1/Duga.txt (notes)
        -> Bande 2/Duga.mp3 [75 points]
           +35  the names share "Duga"
           +40  the names are the same

      Cassette 12/Face A.txt (notes)
        -> phone/Face A.mp3 [67 points]
            +7  the names share "Face", "A"
           +40  the names are the same
           +20  Face A.txt says 1,2 Ko, and the recording has 1,200 bytes
    """)
}

test "an ELAN file goes to the recording that its media URL names" with scenarios {
  files = [
    (
      "box/session.eaf",
      `<MEDIA_DESCRIPTOR MEDIA_URL="file:///C:/Kela/Duga%20S%C3%A9gou%202.wav" MIME_TYPE="audio/x-wav"/>`,
    ),
    ("Kela/Duga Ségou 2.wav", "sound"),
    ("Kela/Duga Ségou 20.wav", "sound"),
  ]
  expect_report(files, """
    2 recordings and 1 companion: 0 still together, 1 to reunite, 0 to settle by listening, 0 unmatched.

    PROPOSED REUNIONS
      box/session.eaf (transcript)
        -> Kela/Duga Ségou 2.wav [90 points]
           +50  with the file name that the companion gives, the names share "Duga", "Ségou", "2"
           +40  the names are the same
    """)
}

test "a numeral after a dot is a part, and not a language" with scenarios {
  files = [
    ("box/sunjata.ii.txt", ""),
    ("box/sunjata.iv.srt", ""),
    ("Kela/sunjata.i.mp3", "sound"),
    ("Kela/sunjata 4.mp3", "sound"),
  ]
  expect_report(files, """
    2 recordings and 2 companions: 0 still together, 1 to reunite, 0 to settle by listening, 1 unmatched.

    PROPOSED REUNIONS
      box/sunjata.iv.srt (transcript)
        -> Kela/sunjata 4.mp3 [83 points]
           +43  the names share "sunjata", "iv"
           +40  the names are the same

    NO RECORDING FOUND
      box/sunjata.ii.txt (notes)
    """)
}

test "an unmatched companion is told of the free recordings of its name" with scenarios {
  var paths: List<Text> = ["box/Duga.txt", "box/Kaira.txt", "tape00/Duga.txt"]
  for tape in 0..=51 { paths.push("tape{tape.zero_pad(2)}/Duga.mp3") }
  expect_report(paths.map(path => (path[..], "")), """
    52 recordings and 3 companions: 1 still together, 0 to reunite, 0 to settle by listening, 2 unmatched.

    NO RECORDING FOUND
      box/Duga.txt (notes)
        It has the name of 51 recordings, such as tape01/Duga.mp3.

      box/Kaira.txt (notes)
    """)
}

// Part 1 turns out to be part 3, so the second round takes back what the first gave part 2.
test "a renumbering hides no recording of the very name, and its evidence isn't denied"
    with scenarios {
  sound = "x".repeat(1200)
  files: List<(Str, Str)> = [
    ("box/duga 1.txt", "Size: 1200 bytes\n"),
    ("box/duga 2.txt", ""),
    ("Kela/duga 3.mp3", sound),
    ("Kela/duga 2.mp3", "sound"),
  ]
  expect_report(files, """
    2 recordings and 2 companions: 0 still together, 1 to reunite, 0 to settle by listening, 1 unmatched.

    PROPOSED REUNIONS
      box/duga 1.txt (notes)
        -> Kela/duga 3.mp3 [110 points]
             0  the names don't count, as each has a different number
           +100  duga 1.txt says 1200 bytes, which is exact
           +10  the neighbor duga 2.txt goes with duga 2.mp3, in this recording's folder (a first guess, since withdrawn)

    NO RECORDING FOUND
      box/duga 2.txt (notes)
        It has the name of Kela/duga 2.mp3.
    """)
}

test "an unmatched companion is told of the pair that was set aside" with scenarios {
  paths = [
    "box/sj 1.txt", "box/sj 2.txt", "box/Sunjata 1.mp3", "box/Sunjata 2.mp3", "Kela/sj 1.mp3",
  ]
  expect_report(paths.map(path => (path, "")), """
    3 recordings and 2 companions: 0 still together, 1 to reunite, 0 to settle by listening, 1 unmatched.

    PROPOSED REUNIONS
      box/sj 1.txt (notes)
        -> Kela/sj 1.mp3 [83 points]
           +43  the names share "sj", "1"
           +40  the names are the same

    NO RECORDING FOUND
      box/sj 2.txt (notes)
        It may still belong to box/Sunjata 2.mp3, beside it.
    """)
}

test "a listener is told how the companion begins" with scenarios {
  with_archive([("duga.txt", "The vulture song"), ("x/duga.mp3", ""), ("y/duga.mp3", "")], () => {
    expect run_command("top").stdout.contains("duga.txt (notes)\n    begins \"The vulture song\"\n")
  })
}

test "a name can't forge a line or steer the terminal" with scenarios {
  expect_report([("a\n\u{1b}[2J\\.txt", "")], """
    0 recordings and 1 companion: 0 still together, 0 to reunite, 0 to settle by listening, 1 unmatched.

    NO RECORDING FOUND
      a\\x0a\\x1b[2J\\\\.txt (notes)
    """)
}

test "a folder that can't be read is reported, and the rest is surveyed" with scenarios {
  with_archive([("locked/a.mp3", ""), ("z.mp3", "")], () => {
    main_host().edit_disk(disk => { disk.denied = ["top/locked"] })
    result = run_command("top")
    expect result.exit_code == 1 and result.stderr.contains("incomplete")
    expect result.stdout == """
      1 recording and 0 companions: 0 still together, 0 to reunite, 0 to settle by listening, 0 unmatched.

      COULD NOT BE READ, SO THIS SURVEY IS INCOMPLETE
        locked: access is denied

      """
  })
}

test "a companion that can't be read is still matched by its name" with scenarios {
  with_archive([("duga.txt", "Size: 999 bytes"), ("x/duga.mp3", "sound")], () => {
    expect run_command("top").stdout
      .contains("-40  duga.txt says 999 bytes, but the recording has 5 bytes")
    main_host().edit_disk(disk => { disk.denied = ["top/duga.txt"] })
    result = run_command("top")
    expect result.exit_code == 1
    expect result.stdout.contains("duga.txt: access is denied")
      and result.stdout.contains("-> x/duga.mp3")
  })
}

test "the operand has to be a folder" with scenarios {
  with_archive([("a.mp3", "")], () => {
    expect run_command("x")
      == CommandResult { exit_code: 2, stderr: "reunite: \"x\": no such file or folder\n" }
    expect run_command("top/a.mp3").exit_code == 2
    expect run_command("").exit_code == 2
    expect run_command("--help").stdout.contains("usage")
  })
}

test "a reader that goes away ends the tool with 141" with scenarios {
  with_archive([("a.mp3", "")], () => {
    process = start_command("top")
    process.close_output()
    expect process.wait_for_exit(1m) == 141
  })
}

test "a plan has the survey's exit status" with scenarios {
  with_archive([("locked/a.mp3", ""), ("duga.txt", ""), ("x/duga.mp3", "")], () => {
    expect run_command("--plan top") == CommandResult { stdout: "yes\tduga.txt\tx/duga.mp3\n" }
    expect run_command("--plan x").exit_code == 2
    main_host().edit_disk(disk => { disk.denied = ["top/locked"] })
    result = run_command("--plan top")
    expect result.exit_code == 1 and result.stderr.contains("incomplete")
    expect result.stdout == "yes\tduga.txt\tx/duga.mp3\n"
  })
}
