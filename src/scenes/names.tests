// What names are worth, with their numerals, dates, sides and folders.
import server/scenarios { run_command }
import ./setup { empty_files, expect_report, plan_marked, with_archive }

test "each way in which two names overlap has its points" with scenarios {
  files = [
    ("Duga/notes.txt", ""),
    ("Kela/Duga.mp3", "sound"),
    ("a/Kaira.txt", ""),
    ("Kita/Kaira 2.mp3", "sound"),
    ("b/Sori mariage.txt", ""),
    ("Segou/Sori.mp3", "sound"),
    ("c/Lamban.txt", ""),
    ("Siby/Lamban.mp3", "sound"),
    ("phone/Lamban Bamako.mp3", "sound"),
    ("phone/Lamban Bougouni.mp3", "sound"),
    ("phone/Lamban Gao.mp3", "sound"),
    ("phone/Lamban Kangaba.mp3", "sound"),
    ("phone/Lamban Kayes.mp3", "sound"),
    ("phone/Lamban Mopti.mp3", "sound"),
    ("phone/Lamban Nioro.mp3", "sound"),
    ("phone/Lamban Sikasso.mp3", "sound"),
  ]
  expect_report(files, """
    12 recordings and 4 companions: 0 still together, 3 to reunite, 1 to settle by listening, 0 unmatched.

    PROPOSED REUNIONS
      Duga/notes.txt (notes)
        -> Kela/Duga.mp3 [75 points]
           +35  with the companion's folder, the names share "Duga"
           +40  the names are the same

      a/Kaira.txt (notes)
        -> Kita/Kaira 2.mp3 [50 points]
           +35  the names share "Kaira"
           +15  the recording's name has all of the old name, but adds a number or a side

      b/Sori mariage.txt (notes)
        -> Segou/Sori.mp3 [50 points]
           +35  the names share "Sori"
           +15  the old name has all of the recording's name

    TO SETTLE BY LISTENING
      c/Lamban.txt (notes)
        There's too little evidence to propose this.
        ?? Siby/Lamban.mp3 [45 points]
           +15  the names share "Lamban"
           +40  the names are the same
           -10  9 recordings have such a name
    """)
}

test "part II isn't taken for part I" with scenarios {
  files = [("box/Sunjata partie II.txt", ""), ("Kela/Sunjata partie I.mp3", "sound")]
  expect_report(files, """
    1 recording and 1 companion: 0 still together, 0 to reunite, 0 to settle by listening, 1 unmatched.

    NO RECORDING FOUND
      box/Sunjata partie II.txt (notes)
    """)
}

test "part II is part 2, and is quoted as it's written" with scenarios {
  files = [
    ("box/Sunjata II.txt", ""),
    ("box/Sunjata I.mp3", "sound"),
    ("Kela/Sunjata 2.mp3", "sound"),
  ]
  expect_report(files, """
    2 recordings and 1 companion: 0 still together, 1 to reunite, 0 to settle by listening, 0 unmatched.

    PROPOSED REUNIONS
      box/Sunjata II.txt (notes)
        -> Kela/Sunjata 2.mp3 [83 points]
           +43  the names share "Sunjata", "II"
           +40  the names are the same
    """)
}

test "Roman numerals are read in any case" with scenarios {
  files = [
    ("box/Fakoli III.txt", ""),
    ("box/Fakoli III.mp3", "sound"),
    ("box/Fakoli IV.txt", ""),
    ("Kela/fakoli_iv.mp3", "sound"),
    ("Kela/fakoli_v.mp3", "sound"),
  ]
  expect_report(files, """
    3 recordings and 2 companions: 1 still together, 1 to reunite, 0 to settle by listening, 0 unmatched.

    PROPOSED REUNIONS
      box/Fakoli IV.txt (notes)
        -> Kela/fakoli_iv.mp3 [73 points]
           +33  the names share "Fakoli", "IV"
           +40  the names are the same
    """)
}

test "a numeral after a dot is a part, and not a language" with scenarios {
  files = [
    ("box/sunjata.ii.txt", ""),
    ("box/sunjata.iv.srt", ""),
    ("Kela/sunjata.i.mp3", "sound"),
    ("Kela/sunjata 4.mp3", "sound"),
  ]
  expect_report(files, """
    2 recordings and 2 companions: 0 still together, 1 to reunite, 0 to settle by listening, 1 unmatched.

    PROPOSED REUNIONS
      box/sunjata.iv.srt (transcript)
        -> Kela/sunjata 4.mp3 [83 points]
           +43  the names share "sunjata", "iv"
           +40  the names are the same

    NO RECORDING FOUND
      box/sunjata.ii.txt (notes)
    """)
}

test "names with different dates or sides are worth a listen at most" with scenarios {
  sound = "x".repeat(1234)
  files: List<(Str, Str)> = [
    ("box/Sunjata Kela Diabaté 15-04-98.txt", ""),
    ("Kela/Sunjata Kela Diabaté 2005-01-02.mp3", "sound"),
    ("desk/Duga Kita 1998 face C.txt", ""),
    ("Kita/Duga Kita 1998 face D.mp3", "sound"),
    ("shelf/Kaira Segou veillee face A.txt", "Taille : 1234 octets\n"),
    ("Segou/Kaira Segou veillee face 1.mp3", sound),
    ("attic/Lamban Siby 12-03-97.txt", ""),
    ("Siby/Lamban Siby 12-03-97 mariage.mp3", "sound"),
  ]
  expect_report(files, """
    4 recordings and 4 companions: 0 still together, 2 to reunite, 1 to settle by listening, 1 unmatched.

    PROPOSED REUNIONS
      attic/Lamban Siby 12-03-97.txt (notes)
        -> Siby/Lamban Siby 12-03-97 mariage.mp3 [80 points]
           +50  the names share "Lamban", "Siby", "12", "03", "97"
           +30  the recording's name has all of the old name

      shelf/Kaira Segou veillee face A.txt (notes)
        -> Segou/Kaira Segou veillee face 1.mp3 [125 points]
           +50  the names share "Kaira", "Segou", "veillee", "face"
           -25  each name has a number, date or side that the other lacks
           +100  Kaira Segou veillee face A.txt says 1234 octets, which is exact

    TO SETTLE BY LISTENING
      box/Sunjata Kela Diabaté 15-04-98.txt (notes)
        There's too little evidence to propose this.
        ?? Kela/Sunjata Kela Diabaté 2005-01-02.mp3 [25 points]
           +50  the names share "Sunjata", "Kela", "Diabaté"
           -25  each name has a number, date or side that the other lacks

    NO RECORDING FOUND
      desk/Duga Kita 1998 face C.txt (notes)
    """)
}

test "a habit doesn't lift names with different dates above 25 points" with scenarios {
  paths = [
    "Kita/Duga.txt",
    "Kita/Duga 2005.mp3",
    "Kita/Kaira.txt",
    "Kita/Kaira 2005.mp3",
    "box/Sunjata Kela Diabaté 98.txt",
    "Kela/Sunjata Kela Diabaté 2005.mp3",
    "desk/Sori.txt",
    "Segou/Sori 2005.mp3",
  ]
  with_archive(empty_files(paths), () => {
    expect run_command("--plan --yes-from 26 top") == plan_marked("? yes", [
      "box/Sunjata Kela Diabaté 98.txt > Kela/Sunjata Kela Diabaté 2005.mp3",
      "desk/Sori.txt > Segou/Sori 2005.mp3",
    ])
  })
}

test "a lone letter is read as a side or as a word by the rest of its name" with scenarios {
  files = [
    ("a/Duga à Kéla.txt", ""),
    ("Kela/Duga Kela face A.mp3", "sound"),
    ("Kela/Duga Kela face B.mp3", "sound"),
    ("b/Kaira C.txt", ""),
    ("Kita/Kaira face C.mp3", "sound"),
    ("Kita/Kaira face D.mp3", "sound"),
    ("c/Tape A Sori face C.txt", ""),
    ("Segou/Tape B Sori face C.mp3", "sound"),
    ("d/Lamban a Siby face B.txt", ""),
    ("Siby/Lamban Siby face A.mp3", "sound"),
    ("Siby/Lamban à Siby face B.mp3", "sound"),
  ]
  expect_report(files, """
    7 recordings and 4 companions: 0 still together, 2 to reunite, 1 to settle by listening, 1 unmatched.

    PROPOSED REUNIONS
      b/Kaira C.txt (notes)
        -> Kita/Kaira face C.mp3 [67 points]
           +37  the names share "Kaira", "C"
           +30  the recording's name has all of the old name

      d/Lamban a Siby face B.txt (notes)
        -> Siby/Lamban à Siby face B.mp3 [90 points]
           +50  the names share "Lamban", "a", "Siby", "face", "B"
           +40  the names are the same

    TO SETTLE BY LISTENING
      a/Duga à Kéla.txt (notes)
        These fit equally well, so none is chosen.
        ?? Kela/Duga Kela face A.mp3 [45 points]
           +45  the names share "Duga", "Kéla"
        ?? Kela/Duga Kela face B.mp3 [45 points]
           +45  the names share "Duga", "Kéla"

    NO RECORDING FOUND
      c/Tape A Sori face C.txt (notes)
    """)
}

test "one cassette's notes don't go to the next cassette" with scenarios {
  sound = "x".repeat(1200)
  files: List<(Str, Str)> = [
    ("Cassette 12/Face A.txt", "Taille : 1,2 Ko\n"),
    ("Cassette 13/Face A.mp3", sound),
    ("Sunjata 1/Piste 1.txt", ""),
    ("Sunjata 2/Piste 1.mp3", "sound"),
  ]
  expect_report(files, """
    2 recordings and 2 companions: 0 still together, 0 to reunite, 1 to settle by listening, 1 unmatched.

    TO SETTLE BY LISTENING
      Cassette 12/Face A.txt (notes)
        There's too little evidence to propose this.
        ?? Cassette 13/Face A.mp3 [30 points]
             0  the names don't count, as each has a different number
           +30  Face A.txt says 1,2 Ko, and the recording has 1,200 bytes

    NO RECORDING FOUND
      Sunjata 1/Piste 1.txt (notes)
    """)
}

test "a name still counts in an unlike folder, or if it has a word" with scenarios {
  sound = "x".repeat(1200)
  files: List<(Str, Str)> = [
    ("Cassette 12/Face A.txt", "Taille : 1,2 Ko\n"),
    ("Cassette 13/Face A.mp3", sound),
    ("phone/Face A.mp3", sound),
    ("Bande 1/Duga.txt", ""),
    ("Bande 2/Duga.mp3", "sound"),
  ]
  expect_report(files, """
    3 recordings and 2 companions: 0 still together, 2 to reunite, 0 to settle by listening, 0 unmatched.

    PROPOSED REUNIONS
      Bande 1/Duga.txt (notes)
        -> Bande 2/Duga.mp3 [75 points]
           +35  the names share "Duga"
           +40  the names are the same

      Cassette 12/Face A.txt (notes)
        -> phone/Face A.mp3 [67 points]
            +7  the names share "Face", "A"
           +40  the names are the same
           +20  Face A.txt says 1,2 Ko, and the recording has 1,200 bytes
    """)
}
