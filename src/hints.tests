import system
import ./helpers { archive_of }
import ./survey { take_survey }

// Returns the hint for the first companion, which has to be unmatched.
fn hint_in(listing: Str) -> Hint? {
  found = take_survey(archive_of(listing))
  expect found.verdicts[0] == :unmatched
  found.hints.get(0)
}

// Returns a line for each of 51 folders, so that no name singles a recording out.
fn crowd_of(name: Str) -> Text { List.filled_by(51, at => "z{at}/{name}").join("\n") }

test "a very name may be respelled, have a tag or borrow from the recording's folder" {
  (companion, recording) = each(
    ("Soundiata II.txt", "sunjata_02.mp3"),
    ("duga_fr.txt", "duga fr.mp3"),
    ("duga_fr.txt", "duga.mp3"),
    ("duga 3.txt", "Duga/03.mp3"),
  )
  expect hint_in("{companion}\n{crowd_of(recording)}") == :namesakes(0, 51)
}

test "a longer name, a name with no word and a file name that's given get no hint" {
  (companion, recording) = each(
    ("duga.txt", "duga kela.mp3"),
    ("REC001.txt", "REC001.mp3"),
    ("Duga/notes.txt", "duga.mp3"),
    ("notes.txt = File: duga.mp3", "duga.mp3"),
    ("kaira.txt = File: duga.mp3", "duga.mp3"),
  )
  expect hint_in("{companion}\n{crowd_of(recording)}") is none
}

test "the first namesake is by the bytes of its whole path" {
  latin = system.decode_file_name([0xc0])
  (later, first) = each(("a", "a b"), ("a", "Z"), ("é", latin[..]))
  others = crowd_of("duga kela.mp3")
  expect hint_in(
    "duga.txt\n{later}/duga.mp3\n{first}/duga.mp3\n{others}\n{latin}{latin}/duga 2.mp3"
  ) == :namesakes(1, 2)
}

const run = "box/sj 2.txt\nbox/Sunjata 2.mp3\nbox/Sunjata 1.mp3"

test "a run may lose a pair to a file name that's given, or to an old name that lives on" {
  lost_to = each("box/sj 1.txt = File: duga.wav\nx/duga.mp3", "box/sj 1.txt\nx/sj 1.mp3")
  listing = "{run}\n{lost_to}".replace("sj", each("sj", "REC"))
  expect hint_in(listing) == :beside(0)
  expect hint_in("{listing}\nbox/Sunjata 2.txt") is none
}

test "a pair that was set aside comes before the namesakes" {
  expect hint_in("{run}\nbox/sj 1.txt\n{crowd_of("sj 2.mp3")}") == :beside(0)
}

test "one number that agrees was never a pair" { expect hint_in(run) is none }
