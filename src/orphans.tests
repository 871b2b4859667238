import random
import ./helpers { archive_of, listing_of, outcome }
import ./survey { take_survey }

test "a size that's given both rounded and exactly has to fit exactly" {
  size = "Taille : 12,4 Mo (13 004 512 octets)"
  expect outcome("a/duga 1.txt = {size}\nx/duga 1.mp3 = 13010000\nx/duga 2.mp3 = 13004512")
    == "a/duga 1.txt -> x/duga 2.mp3"
  expect outcome("a/notes.txt = {size}\na/kaira.mp3 = 13010000\nx/duga.mp3 = 13004512")
    == "a/notes.txt -> x/duga.mp3"
}

const stems = ["duga 1", "duga 2", "duga kela 1", "kaira", "notes"]

// Recordings of nearly one size, and notes in which `write` gives such a size.
fn archive_of_sides(seed: u32, write: fn(Int) -> Text) -> Archive {
  var rng = random.new(seed), lines = Map<Text, Text>()
  for _ in 0..8 {
    stem = "{["a", "b", "c"][rng.below(3)]}/{stems[rng.below(stems.size)]}"
    bytes = 13_004_512 + 1000 * rng.below(5)
    if rng.below(2) == 0 {
      lines["{stem}.mp3"] = "{bytes}"
    } else {
      lines["{stem}.txt"] = write(bytes)
    }
  }

  archive_of(listing_of(lines))
}

test "giving an exact size again in round numbers changes nothing" (seed: u32) {
  form = each("12,4 Mo (# octets)", "# octets|Size: 13 MB", "About 12 MB.|# octets, or 0.01 GB")
  expect take_survey(archive_of_sides(seed, bytes => form.replace("#", "{bytes}")))
    == take_survey(archive_of_sides(seed, bytes => "{bytes} octets"))
}

test "an inventory doesn't take the recordings from their own notes" {
  expect outcome("""
    a/duga.txt
    a/kaira.txt
    a/janjon.txt
    inventaire.txt = duga.mp3, 5000 octets|kaira.mp3, 6000 octets|janjon.mp3, 7000 octets
    x/duga.mp3 = 5000
    x/kaira.mp3 = 6000
    x/janjon.mp3 = 7000
    """)
    .starts_with(
      "a/duga.txt -> x/duga.mp3\na/kaira.txt -> x/kaira.mp3\na/janjon.txt -> x/janjon.mp3"
    )
}

type Listed = Int where 1 <= it <= 60

test "sizes that fit many recordings are worth no more than one size that they all have" (
  count: Listed,
) {
  (unit, written) = each((1, "# bytes"), (1024, "# KiB"), (1, "Size: #|That's # bytes."))
  var alike = "list.txt = {written.replace("#", "5000")}", unlike = "", list = List<Text>()
  for n in 0..count {
    alike.add("\nx/{n}.mp3 = {5000 * unit}")
    unlike.add("\nx/{n}.mp3 = {(5000 + 5 * n) * unit}")
    list.push(written.replace("#", "{5000 + 5 * n}"))
  }

  expected = take_survey(archive_of(alike)).verdicts
  found = take_survey(archive_of("list.txt = {list.join("|")}{unlike}")).verdicts
  expect found == expected
}

test "a size that's given twice is worth as much as once" {
  recordings = "x/duga.mp3 = 5000\ny/duga.mp3 = 5000"
  expect take_survey(archive_of("a.txt = Size: 5000|5,000 bytes\n{recordings}")).verdicts
    == take_survey(archive_of("a.txt = Size: 5000\n{recordings}")).verdicts
}

test "an orphan goes by the size in a sibling that's guessed to be intact" {
  expect outcome("""
    a/duga.txt = File: ZOOM0012.WAV|12 MB
    a/duga.srt
    a/ZOOM0012.WAV = 12000000
    x/duga.mp3 = 900
    """)
    == "a/duga.txt is with a/ZOOM0012.WAV\na/duga.srt ties a/ZOOM0012.WAV | x/duga.mp3"
}

test "a transcript fares the same whether it or its notes give the size" (seed: u32) {
  var rng = random.new(seed)
  for _ in 0..10 {
    var others: Text = ["", "a/duga.vtt\n"][rng.below(2)]
    for stem in ["a/duga kela", "a/kaira", "x/duga", "x/kaira"] {
      if rng.below(2) == 0 {
        others.add("{stem}.mp3 = {["5000", "9000"][rng.below(2)]}\n")
      }
    }

    size = ["5 KB", "5000 bytes"][rng.below(2)]
    notes = "a/duga.txt = {["", "File: kaira.wav"][rng.below(2)]}|{size}"
    expect outcome("{others}{notes}\na/duga.srt") == outcome("{others}{notes}\na/duga.srt = {size}")
  }
}

test "an exact size finds a recording whose name says nothing, and siblings follow" {
  expect outcome("""
    tape 3.txt = Taille : 13 004 512 octets
    tape 3.bm.srt
    x/janjon 7.mp3 = 13004512
    x/tape 3.mp3 = 13004513
    """)
    == "tape 3.txt -> x/janjon 7.mp3\ntape 3.bm.srt -> x/janjon 7.mp3"
}

test "a rounded size settles a tie, but alone it's only worth a listen" {
  recordings = "x/duga.mp3 = 12400000\ny/duga.mp3 = 9000000"
  expect outcome("duga.txt = 12.4 MB\n{recordings}") == "duga.txt -> x/duga.mp3"
  expect outcome("kaira.txt = 12.4 MB\n{recordings}") == "kaira.txt maybe x/duga.mp3"
}

test "the right name with the wrong size is only worth a listen" {
  expect outcome("duga.txt = 120 MB\nx/duga.mp3 = 12000000") == "duga.txt maybe x/duga.mp3"
}

test "two recordings of the exact size tie" {
  expect outcome("duga.txt = 5000 bytes\nx/one.mp3 = 5000\ny/two.mp3 = 5000")
    == "duga.txt ties x/one.mp3 | y/two.mp3"
}

test "siblings go together to the recording that has room for them all" {
  expect outcome("a/duga.txt\na/duga.srt\nx/duga.mp3\nx/duga.txt\ny/duga.mp3")
    == "a/duga.txt -> y/duga.mp3\na/duga.srt -> y/duga.mp3"
}
