// What the report says of each orphan.
import server/scenarios { run_command }
import ./setup { empty_files, expect_report, with_archive }

test "each verdict is explained" with scenarios {
  // Each case has a folder of its own, so that no neighbor settles it.
  files = [
    "a/duga.fr.srt", "a/duga.txt", "x/Duga.mp3",
    "b/janjon.txt", "x/janjon.mp3", "y/janjon.mp3",
    "c/kaira.txt", "g/kaira.txt", "x/kaira.mp3",
    "d/lamban.txt", "x/lamban.mp3", "x/lamban.txt",
    "e/tara kela.txt", "x/tara kita.mp3",
    "h/tutu jara.txt", "i/tutu.txt", "x/tutu jara.mp3",
    "f/yiri.txt", "x/yiri.mp3", "x/yiri.txt", "y/yiri kita.mp3",
  ]
  expect_report(empty_files(files), """
    9 recordings and 12 companions: 2 still together, 3 to reunite, 5 to settle by listening, 2 unmatched.

    PROPOSED REUNIONS
      a/duga.fr.srt (transcript, fr)
      a/duga.txt (notes)
        -> x/Duga.mp3 [75 points]
           +35  the names share "duga"
           +40  the names are the same

      h/tutu jara.txt (notes)
        -> x/tutu jara.mp3 [85 points]
           +45  the names share "tutu", "jara"
           +40  the names are the same

    TO SETTLE BY LISTENING
      b/janjon.txt (notes)
        These fit equally well, so none is chosen.
        ?? x/janjon.mp3 [75 points]
           +35  the names share "janjon"
           +40  the names are the same
        ?? y/janjon.mp3 [75 points]
           +35  the names share "janjon"
           +40  the names are the same

      c/kaira.txt (notes)
        g/kaira.txt fits the same place equally well.
        ?? x/kaira.mp3 [75 points]
           +35  the names share "kaira"
           +40  the names are the same

      e/tara kela.txt (notes)
        There's too little evidence to propose this.
        ?? x/tara kita.mp3 [25 points]
           +35  the names share "tara"
           -10  each name has a word that the other lacks

      f/yiri.txt (notes)
        x/yiri.mp3 fits better, but already has its own.
        ?? y/yiri kita.mp3 [65 points]
           +35  the names share "yiri"
           +30  the recording's name has all of the old name

      g/kaira.txt (notes)
        c/kaira.txt fits the same place equally well.
        ?? x/kaira.mp3 [75 points]
           +35  the names share "kaira"
           +40  the names are the same

    NO RECORDING FOUND
      d/lamban.txt (notes)
        It fits x/lamban.mp3, which already has its own.

      i/tutu.txt (notes)
        It fits x/tutu jara.mp3, but h/tutu jara.txt fits that better.
    """)
}

test "companions that want one place are told of each other, and of a filled one" with scenarios {
  files = [
    ("a/Kaira.txt", "Chanté par Siramori à Kela\n"),
    ("b/Kaira.txt", ""),
    ("Kela/Kaira.mp3", "sound"),
    ("c/Janjon.txt", ""),
    ("Kita/Janjon.mp3", "sound"),
    ("Kita/Janjon.txt", ""),
    ("phone/Janjon mariage.mp3", "sound"),
    ("d/Tutu Jara.txt", ""),
    ("e/Tutu.txt", ""),
    ("Segou/Tutu Jara.mp3", "sound"),
  ]
  expect_report(files, """
    4 recordings and 6 companions: 1 still together, 1 to reunite, 3 to settle by listening, 1 unmatched.

    PROPOSED REUNIONS
      d/Tutu Jara.txt (notes)
        -> Segou/Tutu Jara.mp3 [85 points]
           +45  the names share "Tutu", "Jara"
           +40  the names are the same

    TO SETTLE BY LISTENING
      a/Kaira.txt (notes)
        begins "Chanté par Siramori à Kela"
        b/Kaira.txt fits the same place equally well.
        ?? Kela/Kaira.mp3 [75 points]
           +35  the names share "Kaira"
           +40  the names are the same

      b/Kaira.txt (notes)
        a/Kaira.txt fits the same place equally well.
        ?? Kela/Kaira.mp3 [75 points]
           +35  the names share "Kaira"
           +40  the names are the same

      c/Janjon.txt (notes)
        Kita/Janjon.mp3 fits better, but already has its own.
        ?? phone/Janjon mariage.mp3 [65 points]
           +35  the names share "Janjon"
           +30  the recording's name has all of the old name

    NO RECORDING FOUND
      e/Tutu.txt (notes)
        It fits Segou/Tutu Jara.mp3, but d/Tutu Jara.txt fits that better.
    """)
}

test "a series is followed by its new numbers, or else by position" with scenarios {
  sound = "x".repeat(120)
  files: List<(Str, Str)> = [
    ("box/Duga 1.txt", "Size: 120 bytes\n"),
    ("box/Duga 2.txt", ""),
    ("Kela/Duga 2.mp3", sound),
    ("Kela/Duga 3.mp3", "sound"),
    ("shelf/Sori 1.txt", ""),
    ("shelf/Sori 2.txt", ""),
    ("shelf/Sori 3.txt", ""),
    ("Kita/Sori 21.mp3", "sound"),
    ("Kita/Sori 22.mp3", "sound"),
    ("Kita/Sori 25.mp3", "sound"),
  ]
  expect_report(files, """
    5 recordings and 5 companions: 0 still together, 2 to reunite, 3 to settle by listening, 0 unmatched.

    PROPOSED REUNIONS
      box/Duga 1.txt (notes)
        -> Kela/Duga 2.mp3 [100 points]
             0  the names don't count, as each has a different number
           +100  Duga 1.txt says 120 bytes, which is exact

      box/Duga 2.txt (notes)
        -> Kela/Duga 3.mp3 [113 points]
           +43  the names share "Duga", "2, now 3"
           +40  the names are the same
           +10  the neighbor Duga 1.txt goes with Duga 2.mp3, in this recording's folder
           +20  in their series, each is 1 after the pair Duga 1.txt and Duga 2.mp3

    TO SETTLE BY LISTENING
      shelf/Sori 1.txt (notes)
        There's too little evidence to propose this.
        ?? Kita/Sori 21.mp3 [25 points]
             0  the names don't count, as each has a different number
           +25  each is in position 1 of a series of 3

      shelf/Sori 2.txt (notes)
        There's too little evidence to propose this.
        ?? Kita/Sori 22.mp3 [25 points]
             0  the names don't count, as each has a different number
           +25  each is in position 2 of a series of 3

      shelf/Sori 3.txt (notes)
        There's too little evidence to propose this.
        ?? Kita/Sori 25.mp3 [25 points]
             0  the names don't count, as each has a different number
           +25  each is in position 3 of a series of 3
    """)
}

test "an unmatched companion is told of the free recordings of its name" with scenarios {
  var paths: List<Text> = ["box/Duga.txt", "box/Kaira.txt", "tape00/Duga.txt"]
  for tape in 0..=51 { paths.push("tape{tape.zero_pad(2)}/Duga.mp3") }
  expect_report(empty_files(paths.map(path => path[..])), """
    52 recordings and 3 companions: 1 still together, 0 to reunite, 0 to settle by listening, 2 unmatched.

    NO RECORDING FOUND
      box/Duga.txt (notes)
        It has the name of 51 recordings, such as tape01/Duga.mp3.

      box/Kaira.txt (notes)
    """)
}

// Part 1 turns out to be part 3, so the second round takes back what the first gave part 2.
test "a renumbering hides no recording of the very name, and its evidence isn't denied"
    with scenarios {
  sound = "x".repeat(1200)
  files: List<(Str, Str)> = [
    ("box/duga 1.txt", "Size: 1200 bytes\n"),
    ("box/duga 2.txt", ""),
    ("Kela/duga 3.mp3", sound),
    ("Kela/duga 2.mp3", "sound"),
  ]
  expect_report(files, """
    2 recordings and 2 companions: 0 still together, 1 to reunite, 0 to settle by listening, 1 unmatched.

    PROPOSED REUNIONS
      box/duga 1.txt (notes)
        -> Kela/duga 3.mp3 [110 points]
             0  the names don't count, as each has a different number
           +100  duga 1.txt says 1200 bytes, which is exact
           +10  the neighbor duga 2.txt goes with duga 2.mp3, in this recording's folder (a first guess, since withdrawn)

    NO RECORDING FOUND
      box/duga 2.txt (notes)
        It has the name of Kela/duga 2.mp3.
    """)
}

test "an unmatched companion is told of the pair that was set aside" with scenarios {
  paths = [
    "box/sj 1.txt", "box/sj 2.txt", "box/Sunjata 1.mp3", "box/Sunjata 2.mp3", "Kela/sj 1.mp3",
  ]
  expect_report(empty_files(paths), """
    3 recordings and 2 companions: 0 still together, 1 to reunite, 0 to settle by listening, 1 unmatched.

    PROPOSED REUNIONS
      box/sj 1.txt (notes)
        -> Kela/sj 1.mp3 [83 points]
           +43  the names share "sj", "1"
           +40  the names are the same

    NO RECORDING FOUND
      box/sj 2.txt (notes)
        It may still belong to box/Sunjata 2.mp3, beside it.
    """)
}

test "a listener is told how the companion begins" with scenarios {
  with_archive([("duga.txt", "The vulture song"), ("x/duga.mp3", ""), ("y/duga.mp3", "")], () => {
    expect run_command("top").stdout.contains("duga.txt (notes)\n    begins \"The vulture song\"\n")
  })
}

test "a name can't forge a line or steer the terminal" with scenarios {
  expect_report([("a\n\u{1b}[2J\\.txt", "")], """
    0 recordings and 1 companion: 0 still together, 0 to reunite, 0 to settle by listening, 1 unmatched.

    NO RECORDING FOUND
      a\\x0a\\x1b[2J\\\\.txt (notes)
    """)
}
