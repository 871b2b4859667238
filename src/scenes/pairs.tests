// Which pairs are intact, by their names or by a guess.
import server/scenarios { run_command }
import ./setup { empty_files, expect_report, with_archive }

test "a name that ends in a bracket keeps its tagged companions" with scenarios {
  files = [
    ("Kela/Duga (1998).mp3", "sound"),
    ("Kela/Duga (1998).wav", "master"),
    ("Kela/Duga (1998).fr.srt", ""),
    ("Kela/Sori [Siramori].mp3", "sound"),
    ("Kela/Sori [Siramori] mariage.mp3", "sound"),
    ("Kela/Sori [Siramori] transcript.txt", ""),
    ("Kela/Lamban (Kela).mp3", "sound"),
    ("Kela/Lamban (Kela) (français).txt", "Taille : 32 Go\n"),
    ("Kita/Kaira (2001).mp3", "sound"),
    ("Kita/Kaira (2001).bm.srt", ""),
    ("Kita/Kaira (2001).vtt", "Language: bm\n"),
    ("phone/Kaira 2001.mp3", "sound"),
  ]
  expect_report(files, """
    7 recordings and 5 companions: 5 still together, 0 to reunite, 0 to settle by listening, 0 unmatched.

    ALREADY MORE THAN ONE OF A KIND AND LANGUAGE
      Kita/Kaira (2001).mp3
        has Kita/Kaira (2001).bm.srt (transcript, bm)
        has Kita/Kaira (2001).vtt (transcript, bm)
    """)
}

test "two companions of a kind that are already there both stay" with scenarios {
  files = [("a.mp3", ""), ("a.srt", ""), ("a.vtt", ""), ("A.mp3", ""), ("A.srt", "")]
  expect_report(files, """
    2 recordings and 3 companions: 3 still together, 0 to reunite, 0 to settle by listening, 0 unmatched.

    ALREADY MORE THAN ONE OF A KIND AND LANGUAGE
      a.mp3
        has a.srt (transcript)
        has a.vtt (transcript)
    """)
}

test "notes for each format of a recording aren't doubles" with scenarios {
  paths = [
    "box/Duga.mp3.txt", "box/Duga.wav.txt", "box/Duga.mp3", "box/Duga.wav",
    "box/Kaira.mp3", "box/Kaira.wav", "box/Kaira.mp3.txt", "box/Kaira.txt",
  ]
  expect_report(empty_files(paths), """
    4 recordings and 4 companions: 4 still together, 0 to reunite, 0 to settle by listening, 0 unmatched.

    ALREADY MORE THAN ONE OF A KIND AND LANGUAGE
      box/Kaira.mp3
        has box/Kaira.mp3.txt (notes)
        has box/Kaira.txt (notes)
    """)
}

test "a pair with different names is listed, with the reason" with scenarios {
  expect_report([("a/duga.txt", ""), ("a/Duga 1998.mp3", "")], """
    1 recording and 1 companion: 1 still together, 0 to reunite, 0 to settle by listening, 0 unmatched.

    STILL TOGETHER UNDER DIFFERENT NAMES
      a/duga.txt (notes)
        == Duga 1998.mp3: the recording's name has all of the old name
    """)
}

test "pairs are guessed by a size or by being alone, and habits may drop and add" with scenarios {
  sound = "x".repeat(120)
  files: List<(Str, Str)> = [
    ("a/cahier.txt", "Taille : 120 octets\n"),
    ("a/Duga.mp3", sound),
    ("a/Kaira.mp3", "sound"),
    ("b/notes.txt", ""),
    ("b/Sori.mp3", "sound"),
    ("c/Lamban 1998.mp3", "sound"),
    ("c/Lamban 1998.txt", "File: Lamban brut.wav\n"),
    ("c/Taara 2001.mp3", "sound"),
    ("c/Taara 2001.txt", "File: Taara brut.wav\n"),
    ("d/Janjon brut.txt", ""),
    ("Kela/Janjon 2004.mp3", "sound"),
  ]
  expect_report(files, """
    6 recordings and 5 companions: 4 still together, 1 to reunite, 0 to settle by listening, 0 unmatched.

    PROPOSED REUNIONS
      d/Janjon brut.txt (notes)
        -> Kela/Janjon 2004.mp3 [75 points]
           +35  the names share "Janjon"
           +40  the new name follows the habit of dropping "brut" (2 pairs) and adding a year (2 pairs)

    RENAMING HABITS
      dropping "brut" (2 pairs)
      adding a year (2 pairs)

    STILL TOGETHER UNDER DIFFERENT NAMES
      a/cahier.txt (notes)
        == Duga.mp3: no other recording has the exact size that's mentioned

      b/notes.txt (notes)
        == Sori.mp3: it's the only recording in the folder
    """)
}

test "the habits are listed, and cited as evidence" with scenarios {
  paths = [
    "a/sj 1.txt", "a/sj 2.txt", "a/Sunjata 1.mp3", "a/Sunjata 2.mp3", "b/sj 7.txt",
    "x/Sunjata 7.mp3",
  ]
  with_archive(empty_files(paths), () => {
    printed = run_command("top").stdout
    habit = `writing "Sunjata" for "sj" (2 pairs)`
    expect printed.contains("RENAMING HABITS\n  {habit}\n")
    expect printed.contains("+73  the new name follows the habit of {habit}\n")
  })
}

test "a recording of the very name is shown beside the one that was guessed" with scenarios {
  files = [("box/Duga.txt", ""), ("box/Duga répétition.mp3", "sound"), ("Kela/Duga.mp3", "sound")]
  expect_report(files, """
    2 recordings and 1 companion: 0 still together, 0 to reunite, 1 to settle by listening, 0 unmatched.

    TO SETTLE BY LISTENING
      box/Duga.txt (notes)
        These fit equally well, so none is chosen.
        ?? Kela/Duga.mp3 [75 points]
           +35  the names share "Duga"
           +40  the names are the same
        ?? box/Duga répétition.mp3 [70 points]
           +35  the names share "Duga"
           +30  the recording's name has all of the old name
            +5  it lies in the companion's folder
    """)
}

test "a guess stands if the namesake has no room, or the name has no word" with scenarios {
  files = [
    ("box/Duga.txt", ""),
    ("box/Duga répétition.mp3", "sound"),
    ("Kela/Duga.mp3", "sound"),
    ("Kela/Duga.txt", ""),
    ("box/REC001.txt", ""),
    ("box/REC001 Kaira.mp3", "sound"),
    ("phone/REC001.mp3", "sound"),
  ]
  expect_report(files, """
    4 recordings and 3 companions: 3 still together, 0 to reunite, 0 to settle by listening, 0 unmatched.

    STILL TOGETHER UNDER DIFFERENT NAMES
      box/Duga.txt (notes)
        == Duga répétition.mp3: the recording's name has all of the old name

      box/REC001.txt (notes)
        == REC001 Kaira.mp3: the recording's name has all of the old name
    """)
}

test "a companion that was named by hand is a sign that its recording kept its name"
    with scenarios {
  paths = [
    "box/sj 1.txt",
    "box/sj 2.txt",
    "box/Soundiata 1.mp3",
    "box/Soundiata 2.mp3",
    "box/Soundiata 1.srt",
    "box/Soundiata 2.srt",
  ]
  expect_report(empty_files(paths), """
    2 recordings and 4 companions: 2 still together, 0 to reunite, 0 to settle by listening, 2 unmatched.

    NO RECORDING FOUND
      box/sj 1.txt (notes)
      box/sj 2.txt (notes)
    """)
}
