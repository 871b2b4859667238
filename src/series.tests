import random
import ./helpers { outcome }

test "one piece's new number doesn't hide another piece of the very name" {
  expect outcome("a/duga 1.txt = 5000 bytes\na/kaira 2.txt\nx/vautour 5.mp3 = 5000\nx/kaira 2.mp3")
    == "a/duga 1.txt -> x/vautour 5.mp3\na/kaira 2.txt -> x/kaira 2.mp3"
}

const pieces = ["duga", "kaira", "janjon", "lamban", "yiri"]

// Only the notes whose recording got another number give its size.
test "a piece with a title of its own is found by its very name, however the others are numbered" (
  seed: u32,
) {
  var rng = random.new(seed), lines = List<Text>(), expected = List<Text>()
  pattern = each("@ #", "# - @")
  for at, piece in pieces {
    name = pattern.replace("@", piece)
    notes = "a/{name.replace("#", "{at + 1}")}.txt"
    is_renumbered = rng.below(2) == 0
    number = if is_renumbered { 1 + rng.below(9) } else { at + 1 }
    recording = "x/{name.replace("#", "{number}")}.mp3"
    lines.push("{notes} = {if is_renumbered { "{5000 + at} bytes" } else { "" }}")
    lines.push("{recording} = {5000 + at}")
    expected.push("{notes} -> {recording}")
  }

  expect outcome(lines.join("\n")) == expected.join("\n")
}

test "a recording that's known to have a new number isn't offered by it, even if it's the only one" {
  formats = each("", "\nx/duga 2.wav = 9000")
  expect outcome("a/duga 1.txt = 5000 bytes\na/duga 2.srt\nx/duga 2.mp3 = 5000{formats}")
    == "a/duga 1.txt -> x/duga 2.mp3\na/duga 2.srt is lost"
}

test "once a series is known to be renumbered, no part gets another's recording, whichever are lost" {
  for shift in 1..=3 {
    for kept in 0..8 {
      var listing = "a/duga 1.txt = 5000 bytes\nx/duga {1 + shift}.mp3 = 5000"
      var expected: List<Text> = ["a/duga 1.txt -> x/duga {1 + shift}.mp3"]
      for part in 2..=4 {
        listing.add("\na/duga {part}.srt")
        if (kept >> (part - 2)) & 1 == 0 { continue }
        listing.add("\nx/duga {part + shift}.mp3")
        expected.push("a/duga {part}.srt -> x/duga {part + shift}.mp3")
      }

      expect outcome(listing).lines().filter(line => line.contains(" -> ")).join("\n")
        == expected.join("\n")
    }
  }
}
