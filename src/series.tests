import random
import ./helpers { outcome }

test "one piece's new number doesn't hide another piece of the very name" {
  expect outcome("a/duga 1.txt = 5000 bytes\na/kaira 2.txt\nx/vautour 5.mp3 = 5000\nx/kaira 2.mp3")
    == "a/duga 1.txt -> x/vautour 5.mp3\na/kaira 2.txt -> x/kaira 2.mp3"
}

const pieces = ["duga", "kaira", "janjon", "lamban", "yiri"]

// Only the notes whose recording got another number give its size.
test "a piece with a title of its own is found by its very name, however the others are numbered" (
  seed: u32,
) {
  var rng = random.new(seed), lines = List<Text>(), expected = List<Text>()
  pattern = each("@ #", "# - @")
  for at, piece in pieces {
    name = pattern.replace("@", piece)
    notes = "a/{name.replace("#", "{at + 1}")}.txt"
    is_renumbered = rng.below(2) == 0
    number = if is_renumbered { 1 + rng.below(9) } else { at + 1 }
    recording = "x/{name.replace("#", "{number}")}.mp3"
    lines.push("{notes} = {if is_renumbered { "{5000 + at} bytes" } else { "" }}")
    lines.push("{recording} = {5000 + at}")
    expected.push("{notes} -> {recording}")
  }

  expect outcome(lines.join("\n")) == expected.join("\n")
}

test "a recording that's known to have a new number isn't offered by it, even if it's the only one" {
  formats = each("", "\nx/duga 2.wav = 9000")
  expect outcome("a/duga 1.txt = 5000 bytes\na/duga 2.srt\nx/duga 2.mp3 = 5000{formats}")
    == "a/duga 1.txt -> x/duga 2.mp3\na/duga 2.srt is lost"
}

test "once a series is known to be renumbered, no part gets another's recording, whichever are lost" {
  for shift in 1..=3 {
    for kept in 0..8 {
      var listing = "a/duga 1.txt = 5000 bytes\nx/duga {1 + shift}.mp3 = 5000"
      var expected: List<Text> = ["a/duga 1.txt -> x/duga {1 + shift}.mp3"]
      for part in 2..=4 {
        listing.add("\na/duga {part}.srt")
        if (kept >> (part - 2)) & 1 == 0 { continue }
        listing.add("\nx/duga {part + shift}.mp3")
        expected.push("a/duga {part}.srt -> x/duga {part + shift}.mp3")
      }

      expect outcome(listing).lines().filter(line => line.contains(" -> ")).join("\n")
        == expected.join("\n")
    }
  }
}

test "a gap in a series is filled by the recording with that number" {
  expect outcome("""
    tape 1.txt
    tape 1.mp3
    tape 2.txt
    Janjon 2.mp3
    tape 3.txt
    tape 3.mp3
    x/Kaira 2.mp3
    """)
    == "tape 2.txt -> Janjon 2.mp3"
}

test "a renumbered series is followed, against the names" {
  expect outcome("""
    duga 1.txt = 500 bytes
    duga 2.txt
    duga 3.txt
    x/duga 2.mp3 = 500
    x/duga 3.mp3
    x/duga 4.mp3
    """)
    == "duga 1.txt -> x/duga 2.mp3\nduga 2.txt -> x/duga 3.mp3\nduga 3.txt -> x/duga 4.mp3"
}

test "two pairs that disagree about the numbering leave a tie" {
  expect outcome("""
    duga 1.txt = 500 bytes
    duga 2.txt
    duga 3.txt = 600 bytes
    x/duga 11.mp3 = 500
    x/duga 12.mp3
    x/duga 13.mp3
    x/duga 14.mp3 = 600
    """)
    .contains("duga 2.txt ties x/duga 12.mp3 | x/duga 13.mp3")
}

test "the same rank in a series of the same length earns a listen, or a proposal with a size" {
  expect outcome("""
    duga 1.txt
    duga 2.txt = 12 MB
    duga 3.txt
    x/duga 21.mp3
    x/duga 22.mp3 = 12000000
    x/duga 25.mp3
    """)
    == "duga 1.txt maybe x/duga 21.mp3\nduga 2.txt -> x/duga 22.mp3\nduga 3.txt maybe x/duga 25.mp3"
}

test "huge numbers are only fragments" {
  huge = each("9223372036854775807", "99999999999999999999")
  expect outcome("duga 0.txt = 5 bytes\nduga {huge}.txt\nx/duga {huge}.mp3 = 5")
    .starts_with("duga 0.txt -> x/")
}
