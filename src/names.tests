import ./helpers { archive_of, evidence_for, outcome }
import ./numerals { Part, numeral }
import ./survey { take_survey }
import ./verdicts { Fit }

test "a recording is found by its name, moved, respelled or added to" {
  expect outcome("""
    old/REC0012.txt
    old/sunjata_02.fr.srt
    old/janjon kela.txt
    new/REC0012.wav
    new/REC0013.wav
    new/Soundiata 1.mp3
    new/Soundiata 2.mp3
    new/1998 Kéla - Djandjon.mp3
    """)
    == """
      old/REC0012.txt -> new/REC0012.wav
      old/sunjata_02.fr.srt -> new/Soundiata 2.mp3
      old/janjon kela.txt -> new/1998 Kéla - Djandjon.mp3
      """
}

test "another part, side or year of the same piece isn't offered" {
  (before, after) = each(("2", "3"), ("face A", "face B"), ("1998", "2004"))
  expect outcome("sunjata {before}.txt\nx/sunjata {after}.mp3") == "sunjata {before}.txt is lost"
}

test "another piece by the same singer is only worth a listen" {
  expect outcome("bala fasseke kouyate duga 1.txt\nx/bala fasseke kouyate janjon 1.mp3")
    .contains("maybe")
}

test "a folder's name stands in for a bare name, on either side" {
  expect outcome("duga 3.txt\nDuga/03.mp3\nJanjon/03.mp3") == "duga 3.txt -> Duga/03.mp3"
  expect outcome("Duga/notes.txt\nx/duga.mp3\nx/janjon.mp3") == "Duga/notes.txt -> x/duga.mp3"
}

test "a recording that carries the companion's tag is preferred" {
  expect outcome("duga_fr.txt\nx/duga_en.mp3\nx/duga_fr.mp3") == "duga_fr.txt -> x/duga_fr.mp3"
}

test "a companion may give its recording's name" {
  expect outcome("duga.txt = Fichier : ZOOM0012.WAV\nx/zoom 12.mp3\nx/zoom 13.mp3")
    == "duga.txt -> x/zoom 12.mp3"
}

test "a % in a file's own name isn't an escape" {
  recordings = "x/duga 2.wav\nx/duga%202.wav"
  expect outcome("a/duga%202.eaf\n{recordings}") == "a/duga%202.eaf -> x/duga%202.wav"
  expect outcome("a/one.eaf = MEDIA_URL=\"duga%25202.wav\"\n{recordings}")
    == "a/one.eaf -> x/duga%202.wav"
}

test "another day isn't offered when a date has no leading zeros" {
  expect outcome("duga kela 5.3.1998.txt\nx/duga kela 1998-04-15.mp3")
    == "duga kela 5.3.1998.txt is lost"
}

fn ways_to_write(day: Int, month: Part) -> List<Text> {
  [
    "1998-{month.zero_pad(2)}-{day.zero_pad(2)}",
    "{day}.{month}.1998",
    "{day.zero_pad(2)}.{numeral(month)}.1998",
  ]
}

test "a recording is offered just if it has the date, however the notes write that" {
  days: List<(Int, Part)> = [(5, 3), (5, 5), (12, 3), (5, 11), (12, 11), (15, 4)]
  for (day, month) in days {
    for (other_day, other_month) in days {
      full = ways_to_write(other_day, other_month)[0]

      // Unless its day and month have two digits each, a date is a year and two numbers.
      are_dates = [true, day >= 10 and month >= 10, month >= 10]
      for way, date in ways_to_write(day, month) {
        if_same: Str = if are_dates[way] { " -> " } else { " maybe " }
        for (before, after) in [(date, full), (full, date)] {
          said = outcome("duga kela {before}.txt\nx/duga kela {after}.mp3")
          expect said.contains(
            if (day, month) == (other_day, other_month) { if_same } else { " is lost" }
          )
        }
      }
    }
  }
}

// No two of these can be the same number, date or side.
const numberings = [
  "15-04-98", "2005-01-02", "1999-06-07", "97", "2004", "1999-08", "9.10.2003", "face A", "face B",
  "face C", "side d", "face 3", "XII",
]

// # stands for a numbering. The recording may borrow its name from its folder.
const numbered_names = [
  ("Sunjata Kela Diabaté #", "Sunjata Kela Diabaté #"),
  ("# - Sunjata Kela Diabaté", "Soundiata Kéla Diabaté (#)"),
  ("# - Sunjata d'Abidjan Kela Diabaté", "# - Sunjata d'Abidjan Kela Diabaté"),
  ("Sunjata d'Abidjan Kela Diabaté #", "Sunjata Abidjan Kela Diabaté #"),
  ("Sunjata Kela Diabaté #", "Sunjata Kela Diabaté #/audio"),
]

// These teach the habits of adding a date, and of dropping one.
const habit_teachers = [
  "",
  "h/duga.txt\nh/duga 2005-01-02.mp3\nh/kaira.txt\nh/kaira 2005-01-02.mp3",
  "h/duga 2005-01-02.txt = 5 bytes\nh/duga.mp3 = 5\nh/kaira 2005-01-02.txt = 6 bytes\nh/kaira.mp3 = 6",
]

test "names alone earn a proposal if their numberings are the same, and else 25 points at most" {
  (before, after) = each(numbered_names)
  teachers = each(habit_teachers)
  for one in numberings {
    for another in numberings {
      listing = "a/{before.replace("#", one)}.txt\nx/{after.replace("#", another)}.mp3\n{teachers}"
      verdict = take_survey(archive_of(listing)).verdicts[0]
      if one == another {
        expect verdict is :reunion(_)
      } else {
        expect verdict is :unmatched | :weak(Fit { points: 25, .. })
      }
    }
  }
}

test "the last line of the names' evidence takes off any excess, after the habits" {
  notes = "a/duga kela diabate 98.txt\nx/duga kela diabate 2005.mp3"
  expect evidence_for(notes).map(item => item.points) == [50, -25]
  dropping_a_year = "a/duga kela diabate 1998.txt\nx/duga kela diabate 98.mp3\n{habit_teachers[2]}"
  expect evidence_for(dropping_a_year).map(item => item.points) == [50, 15, -40]
  expect evidence_for("a/face A.txt = 5000 bytes\nx/face 1.mp3 = 5000").map(item => item.points)
    == [2, 100]
}

test "a file name that the companion gives is weighed apart from its own" {
  (own, given) = each(("98", "2005"), ("2005", "98"))
  expect outcome("duga kela {own}.txt = File: duga kela {given}.wav\nx/duga kela 2005.mp3")
    == "duga kela {own}.txt -> x/duga kela 2005.mp3"
}
