import ./helpers { archive_of, outcome }
import ./survey { take_survey }

pub type Part = Int where 1 <= it <= 39

const numerals = """
  I II III IV V VI VII VIII IX X XI XII XIII XIV XV XVI XVII XVIII XIX XX XXI XXII XXIII XXIV XXV
  XXVI XXVII XXVIII XXIX XXX XXXI XXXII XXXIII XXXIV XXXV XXXVI XXXVII XXXVIII XXXIX
  """

pub fn numeral(part: Part) -> Text { numerals.words().list()[part - 1] }

test "a part's notes go to that part and to no other, however each is numbered" {
  for part in 1..=39 {
    for other in 1..=39 {
      for written in [numeral(other), numeral(other).lower_ascii(), "{other}"] {
        notes = "a/duga {numeral(part)}.txt"
        recording = "x/duga {written}.mp3"
        expect outcome("{notes}\n{recording}")
          == if part == other { "{notes} -> {recording}" } else { "{notes} is lost" }
      }
    }
  }
}

test "SunjataII isn't taken for SunjataI" {
  expect outcome("a/SunjataII.txt\nx/SunjataI.mp3") == "a/SunjataII.txt maybe x/SunjataI.mp3"
  expect outcome("a/SunjataII.txt\na/SunjataI.mp3\nx/SunjataII.mp3")
    == "a/SunjataII.txt -> x/SunjataII.mp3"
}

test "no two parts have the same name when their numerals are joined to other letters" {
  pattern = each("Duga#", "DUGA#", "Duga #e partie")
  for part in 1..=39 {
    for other in 1..=39 {
      notes = "a/{pattern.replace("#", numeral(part))}.txt"
      said = outcome("{notes}\nx/{pattern.replace("#", numeral(other))}.mp3")
      expect said.contains(" -> ") == (part == other)
    }
  }
}

test "a pair of one name needs the same spelling of its number" {
  expect outcome("duga II.txt\nduga ii.mp3") == ""
  expect outcome("duga II.txt\nduga 2.mp3") == "duga II.txt is with duga 2.mp3"
}

test "a numeral after a dot finds its part" {
  expect outcome("duga.ii.txt\nx/duga I.mp3\nx/duga 2.mp3") == "duga.ii.txt -> x/duga 2.mp3"
}

test "a numeral after a language tag isn't its region" {
  expect outcome("duga.fr-II.srt\nx/duga I.mp3") == "duga.fr-II.srt is lost"
}

test "wherever a numeral stands among the tags, it's read as its digits would be" {
  name = each(
    "duga.#.txt",
    "duga.#.fr.srt",
    "duga.#.mp3.txt",
    "duga.#-FR.srt",
    "duga.#_notes.txt",
    "duga.fr.#.srt",
    "duga.fr-#.srt",
    "duga.de_#.srt",
    "duga.en-US.#.srt",
  )
  for part in 1..=39 {
    others = "duga.mp3\nx/duga {part}.mp3\nx/duga {part + 1}.mp3"
    in_digits = archive_of("{name.replace("#", "{part}")}\n{others}")
    for written in [numeral(part), numeral(part).lower_ascii()] {
      in_numerals = archive_of("{name.replace("#", written)}\n{others}")
      expect in_numerals.companions[0].label.slot == in_digits.companions[0].label.slot
      expect take_survey(in_numerals).verdicts == take_survey(in_digits).verdicts
    }
  }
}
