import random
import ./archive { Companion }
import ./helpers { archive_of, listing_of_guesses, outcome }
import ./locations { Location }
import ./survey { take_survey }

test "a recording that was renamed where it lay keeps its companion" {
  expect outcome("duga.txt\nDuga, Kela 1998.mp3") == "duga.txt is with Duga, Kela 1998.mp3"
  expect outcome("duga.txt\nDuga, Kela 1998.mp3\nx/duga.mp3")
    == "duga.txt ties Duga, Kela 1998.mp3 | x/duga.mp3"
  expect outcome("duga.txt = 500 bytes\nvulture.mp3 = 500\nx/duga.mp3")
    == "duga.txt is with vulture.mp3"
  expect outcome("notes.txt\nduga.mp3") == "notes.txt is with duga.mp3"
  expect outcome("sj 1.txt\nsj 2.txt\nSunjata 1.mp3\nSunjata 2.mp3")
    == "sj 1.txt is with Sunjata 1.mp3\nsj 2.txt is with Sunjata 2.mp3"
}

test "sharing a folder isn't enough to be a pair" {
  listing = each(
    "duga.txt\nduga 2.mp3",
    "duga.txt\nduga kela.mp3\nduga kita.mp3",
    "duga.txt = 500 bytes\nduga kela.mp3",
    "duga.txt = 500 bytes\nkaira.mp3 = 500\nx/duga.mp3 = 500",
    "duga.txt\nduga kela.mp3\nduga kela.srt",
    "duga.txt\nkela.txt\nduga kela.mp3",
    "old.txt = 500 bytes\nduga.mp3 = 500\nduga.txt",
    "notes.txt\nduga.mp3\nkaira.mp3",
    "duga 1.txt\nkaira 1.mp3",
    "duga 1.txt\nduga 2.txt\nkaira 1.mp3\nyiri 2.mp3",
    "duga 1.txt\nduga 2.txt\nkaira 1.mp3\nkaira 2.mp3\nx/duga 1.mp3\nx/duga 2.mp3",
  )
  expect not outcome(listing).contains("is with")
}

test "a companion that was brought to a place that no other wants changes no guess" (seed: u32) {
  var rng = random.new(seed), files = archive_of(listing_of_guesses(edit rng))
  before = take_survey(files)
  for recording in copy files.recordings {
    if rng.below(2) == 0 { continue }
    at = Location { ..recording.at, name: "{recording.stem}.de.srt" }
    files.companions.push(Companion { ..archive_of(at.path()).companions[0], is_brought: true })
  }

  after = take_survey(files)
  expect after.guesses == before.guesses and after.habits == before.habits
  expect after.verdicts[before.verdicts.size..].all(verdict => verdict is :intact)
}

// Whether Duga.txt is guessed to be with its recording, once the first of these was brought to it.
fn is_guessed_beside(companions: Str) -> Bool {
  var files = archive_of("{companions}\nDuga.txt\nDuga Kita.mp3")
  files.companions[0].is_brought = true
  not take_survey(files).guesses.is_empty()
}

test "a companion that was brought fills its place, and one that was named by hand still counts" {
  expect is_guessed_beside("Duga Kita.srt")
  expect not is_guessed_beside("Duga Kita.md")
  expect not is_guessed_beside("Duga Kita.srt\nDuga Kita.fr.srt")
}
