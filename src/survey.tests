// The rules that hold of a whole survey. The tests of each step are beside that step's code.
import ./helpers { archive_of, listing_of, outcome }
import ./numerals { Part, numeral }
import ./verdicts

test "two copies tie" {
  expect outcome("duga.txt\nx/duga.mp3\ny/duga.wav") == "duga.txt ties x/duga.mp3 | y/duga.wav"
}

test "an intact pair keeps its place, and the other places stay open" {
  expect outcome("a/duga.mp3\na/duga.fr.srt\nb/duga.fr.srt\nb/duga.bm.srt")
    == "b/duga.fr.srt can't have a/duga.mp3\nb/duga.bm.srt -> a/duga.mp3"
}

// Small archives, drawn from so few names and sizes that the clues often collide.
type Few = Int where 0 <= it <= 2
data Drawn { folder: Few, title: Few, number: Few, ending: Ending, size: Few }

table Ending  | text: Str {
  mp3         | ".mp3"
  wav         | ".wav"
  notes       | ".txt"
  french      | ".fr.srt"
  also_french | ".fr.vtt"
  bambara     | ".bm.srt"
}

fn Drawn.is_recording(self) -> Bool { @ending is :mp3 | :wav }

fn Drawn.stem(self) -> Text {
  ["duga", "Kela duga", "tape"][@title] + ["", " 1", " 2"][@number]
}

fn files_of(drawn: [Drawn], recordings_in: Str = "") -> Map<Text, Text> {
  var lines = Map<Text, Text>()
  for one in drawn {
    top = if one.is_recording() { recordings_in } else { "" }
    sizes = if one.is_recording() { ["5000", "6000", "7000"] } else { ["", "5000 bytes", "6 KB"] }
    lines["{top}{["a", "b", "c"][one.folder]}/{one.stem()}{one.ending.text}"] = sizes[one.size]
  }

  lines
}

// Returns a companion's path without its ending, and the ending's first part, such as "fr".
fn split_ending(path: Str) -> (Str, Str) {
  (stem, ending) = path.cut('.')
  (stem, (ending else "").cut('.').0)
}

test "nothing is taken from a pair of one name, and no place is given twice" (drawn: List<Drawn>) {
  files = archive_of(listing_of(files_of(drawn)))
  found = take_survey(files)
  var places = Set<(Size, Text)>(), given = found.guesses.map(one => one.pair)
  for companion, file in files.companions {
    path = file.at.path()
    (stem, tag) = split_ending(path)
    for recording, other in files.recordings {
      if other.at.path().cut('.').0 != stem { continue }
      places.add((recording, tag))
      expect found.verdicts[companion] == :intact
      expect not given.any(pair => pair.companion == companion)
    }

    if found.verdicts[companion] is :reunion(fit) {
      given.push(Pair { companion, recording: fit.recording })
    }
  }

  for pair in given {
    path = files.companions[pair.companion].at.path()
    expect places.add((pair.recording, split_ending(path).1))
  }
}

test "if every recording has a twin, none is chosen" (drawn: List<Drawn>) {
  var files = files_of(drawn, recordings_in: "x/")
  for path, size in files_of(drawn.filter(one => one.is_recording()), recordings_in: "y/") {
    files[path] = size
  }

  for line in outcome(listing_of(files)).lines() {
    expect line.ends_with(" is lost")
      or (line.contains(" ties ") and line.count(" x/") == line.count(" y/"))
  }
}

// The parts are close together, so that they form series and have neighbors.
type FirstPart = Int where 1 <= it <= 35
type Later = Int where 0 <= it <= 4
data DrawnPart { folder: Few, pattern: Pattern, later: Later, ending: Ending, size: Few }

table Pattern | text: Str {
  last        | "duga #"
  first       | "#-Duga"
  labeled     | "sj_partie_#"
  bracketed   | "Kaira (#) 1998"
  dated       | "Kaira 1998-03 #"
  bare        | "#"
  dotted      | "duga.#"
  tagged      | "duga.fr-#"
}

fn survey_parts(drawn: [DrawnPart], first: FirstPart, write: fn(Part) -> Text) -> Survey {
  var lines = Map<Text, Text>()
  for one in drawn {
    stem = one.pattern.text.replace("#", write(first + one.later))
    sizes = if one.ending is :mp3 | :wav {
      ["5000", "6000", "7000"]
    } else {
      ["", "", "5000 bytes"]
    }

    lines["{["a", "b", "Duga"][one.folder]}/{stem}{one.ending.text}"] = sizes[one.size]
  }

  take_survey(archive_of(listing_of(lines)))
}

test "numbering the parts in Roman numerals changes no verdict" (
  drawn: List<DrawnPart>,
  first: FirstPart,
  is_lower: Bool,
) {
  in_digits = survey_parts(drawn, first, part => "{part}")
  in_numerals = survey_parts(drawn, first, part => {
    if is_lower { numeral(part).lower_ascii() } else { numeral(part) }
  })

  expect in_numerals.intact == in_digits.intact
  expect in_numerals.verdicts == in_digits.verdicts
}
