import ./fragments { keys_of }
import ./helpers { evidence_for, outcome }
import ./splitting { fragments_of, title_of }

pub fn compared(before: Str, after: Str, folder: Str = "") -> Comparison {
  compare(fragments_of(before), title_of(folder, after))
}

test "words may move, and numbers may not" {
  expect compared("sunjata 2 1998", "1998 - 2 Sunjata").missing.is_empty()
  expect compared("tape 1 side 2", "tape 2 side 1").conflict() == :number
  expect compared("1 kela 2", "kela 1 2").missing.is_empty()
  expect compared("face A", "face B").conflict() == :side
  expect compared("sunjata 2", "sunjata 1998").conflict() is none
}

test "a bare name borrows from its folder, but not against its own number" {
  expect compared("sunjata 3", "03", "kela/Sunjata").missing.is_empty()
  expect compared("cassette 12 face a", "Face A", "Cassette 12").missing.is_empty()
  expect compared("track 2", "track 5", "disk 2").conflict() == :number
  expect keys_of(compared("sunjata", "janjon", "Sunjata").missing) == "sunjata"
}

test "any name matches itself" (name: Text) {
  expect compared(name, name) == Comparison { shared: fragments_of(name), missing: [], extra: [] }
}

test "another tape isn't offered when its number is in its folder's name" {
  expect outcome("Sunjata Kela 1 face A.txt\nx/Sunjata Kela 2/Face A.mp3")
    == "Sunjata Kela 1 face A.txt is lost"
}

test "a recording is offered just if its numbers agree, wherever its folder's name ends" {
  (name, path) = each(
    ("Sunjata Kela # face A @", "Sunjata Kela #/Face A @"),
    ("Sunjata Kela # piste @", "Sunjata Kela #/Piste @"),
    ("Sunjata Kela # @", "Sunjata Kela # @/audio"),
    ("Sunjata Kela 199# piste @", "Sunjata Kela 199#/@"),
  )
  for tape in 1..=3 {
    for track in 1..=3 {
      notes = "{name.replace("#", "1").replace("@", "2")}.txt"
      said = outcome("{notes}\nx/{path.replace("#", "{tape}").replace("@", "{track}")}.mp3")
      expect said.starts_with(
        if (tape, track) == (1, 2) { "{notes} -> " } else { "{notes} is lost" }
      )
    }
  }
}

// A folder's name, two things that # may stand for, and what those are.
const numbered_folders = [
  ("Cassette #", "12", "13", "number"),
  ("Sunjata #", "1", "II", "number"),
  ("#", "7", "8", "number"),
  ("Tape 3 side #", "1", "2", "number"),
  ("Kela #", "1998", "1999", "year"),
  ("# Kela", "1998-03-12", "13.03.1998", "date"),
  ("Duga face #", "A", "B", "side"),
]

// A companion and its recording, with no word in either name.
const bare_names = [
  ("Piste 1.txt = ", "Piste 1.mp3"),
  ("Face A.fr.srt = ", "face_a.wav"),
  ("03.txt = ", "Track 3.mp3"),
  ("REC001_fr.txt = ", "REC001.mp3"),
  ("notes.txt = ", "audio.mp3"),
  ("notes.txt = File: ZOOM0012.WAV", "ZOOM0012.WAV"),
]

test "a bare name is worth nothing in another tape's folder, and an exact size as much as ever" {
  for (folder, one, another, sort) in numbered_folders {
    for (companion, recording) in bare_names {
      notes = "old/{folder.replace("#", one)}/{companion}"
      other_tape = "new/{folder.replace("#", another).upper_ascii()}/{recording}"
      expect outcome("{notes}\n{other_tape}").ends_with(" is lost")
      [name, size] = evidence_for("{notes}|5000 bytes\n{other_tape} = 5000")
        else panic("{notes} has other evidence")
      expect (name.points, size.points) == (0, 100)
      expect name.text == "the names don't count, as each has a different {sort}"
    }
  }
}

test "with any tapes lost, the notes of each go to its own tracks or to none" {
  (folder, _, _, _) = numbered_folders[each(0..4)]
  for kept in 0..8 {
    var lines = List<Text>(), expected = List<Text>()
    for tape in 1..=3 {
      for track in 1..=3 {
        stem = "{folder.replace("#", "{tape}")}/Piste {track}"
        lines.push("old/{stem}.txt")
        if (kept >> (tape - 1)) & 1 == 0 {
          expected.push("old/{stem}.txt is lost")
        } else {
          lines.push("new/{stem}.mp3")
          expected.push("old/{stem}.txt -> new/{stem}.mp3")
        }
      }
    }

    expect outcome(lines.join("\n")) == expected.join("\n")
  }
}

test "a name counts if either has a word, or the folders differ in more or less than a number" {
  listing = each(
    "Cassette 12/Piste 1.txt\nphone/Piste 1.mp3",
    "Cassette 12/Piste 1.txt\nBande 13/Piste 1.mp3",
    "Cassette 12/Piste 1.txt\nCassette 13 copie/Piste 1.mp3",
    "Cassette 12/Piste 1.txt\nCassette/Piste 1.mp3",
    "Cassette 12/Piste 1.txt\nCassette 12 1998/Piste 1.mp3",
    "Cassette 12/Piste 1.txt\nCassette XII/Piste 1.mp3",
    "Cassette 12/Piste 1.txt\nPiste 1.mp3",
    "Cassette 12/Piste 1.txt\nCassette 13/Piste 1 duga.mp3",
    "Duga 12/Duga piste 1.txt\nDuga 13/Piste 1.mp3",
  )
  expect evidence_for(listing)[0].text.contains("the names share")
}
