// Builds and surveys archives that exist only as a listing.
import random
import ./archive { Archive, Companion }
import ./clues { clues_in }
import ./evidence { Evidence }
import ./extensions { role_of }
import ./locations { Location }
import ./plan { Request }
import ./recording_names { RecordingNames }
import ./recordings { Recording }
import ./survey { take_survey }
import ./verdicts { Fit, Pair }

// Each line is a path. After " = " comes a recording's size or the word "link", or a companion's
// text with | between its lines.
pub fn archive_of(listing: Str) -> Archive {
  var recordings = List<Recording>(), texts = List<(Location, Text)>()
  for line in listing.lines() {
    (path, contents) = line.cut_text(" = ")
    at = Location.of(path)
    match role_of(at.name) else panic("{path} isn't part of an archive") {
      :recording(stem) => {
        size = (contents else "1").to_int()
        recordings.push(Recording { at, stem, is_link: size is none, size })
      }
      :companion(_) => texts.push((at, (contents else "").replace("|", "\n")))
    }
  }

  recording_names = RecordingNames(recordings)
  Archive {
    recordings,
    companions: texts.map(((at, text)) => Companion(at, clues_in(text), recording_names)),
  }
}

// Writes each file's path and contents as a line for `archive_of`.
pub fn listing_of(files: Map<Text, Text>) -> Text {
  files.map((path, contents) => "{path} = {contents}").join("\n")
}

// Turns a companion, " > " and a recording into a plan's line.
pub fn plan_line(mark: Str, line: Str) -> Text { "{mark}\t{line.replace(" > ", "\t")}\n" }

pub fn plan_of_yeses(lines: [Str]) -> Text { lines.map(line => plan_line("yes", line)).join("") }

// Returns a line for each companion, unless a recording of its name is beside it.
pub fn outcome(listing: Str) -> Text {
  files = archive_of(listing)
  var lines = List<Text>()
  found = take_survey(files)
  for one in found.guesses {
    lines.push(
      "{files.companions[one.pair.companion].at.path()} is with {files.recordings[one.pair.recording].at.path()}"
    )
  }

  for companion, verdict in found.verdicts {
    (word, shown): (Str, List<Fit>) = match verdict {
      :intact => continue
      :reunion(fit) => ("->", [fit])
      :tie(fits) => ("ties", fits)
      :contested(fit, _) => ("contests", [fit])
      :overshadowed(fit, _) | :weak(fit) => ("maybe", [fit])
      :outdone(fit, _) | :no_room(fit) => ("can't have", [fit])
      :unmatched => ("is lost", [])
    }

    paths = shown.map(fit => " {files.recordings[fit.recording].at.path()}").join(" |")
    lines.push("{files.companions[companion].at.path()} {word}{paths}")
  }

  lines.join("\n")
}

// The evidence for the first companion and the first recording.
pub fn evidence_for(listing: Str) -> List<Evidence> {
  take_survey(archive_of(listing)).evidence[Pair { companion: 0, recording: 0 }]
}

// Draws a listing in which many pairs are guessed, on every ground, and lean on other companions.
pub fn listing_of_guesses(edit rng: random.Rng) -> Text {
  var lines = Map<Text, Text>()
  for (path, contents) in [
    ("box/Soundiata 1.mp3", "5"),
    ("box/Soundiata 2.mp3", "6"),
    ("box/Duga Kita.mp3", "7"),
    ("box/Kaira.mp3", "8"),
    ("x/Duga.mp3", "9"),
    ("x/sj 1 live.mp3", "9"),
    ("box/sj 1.txt", ""),
    ("box/sj 2.txt", ""),
    ("box/Duga.txt", ""),
    ("box/Duga.srt", "Size: 8 bytes"),
    ("box/Kaira.srt", ""),
  ] {
    if rng.below(5) > 0 { lines[path] = contents }
  }

  lines["y/Lamban.mp3"] = "4"
  for _ in 0..rng.below(16) {
    folder = ["box", "box", "box", "box", "x", "y"][rng.below(6)]
    stem = ["sj 1", "sj 2", "Duga", "Duga", "Kita", "Kaira", "notes"][rng.below(7)]
    ending = [".txt", ".md", ".srt", ".srt", ".fr.srt"][rng.below(5)]
    text = ["Size: 7 bytes", "Size: 8 bytes", "Size: 99 bytes", "Language: vi|Size: 5 bytes"]
    lines["{folder}/{stem}{ending}"] = text.get(rng.below(10)) else ""
  }

  listing_of(lines).lines().sorted().join("\n")
}

// Draws a plan that sends about half of the companions to a recording each.
pub fn plan_for(files: Archive, edit rng: random.Rng) -> List<Request> {
  var requests = List<Request>()
  for file in files.companions {
    recording = files.recordings.get(rng.below(2 * files.recordings.size)) else continue
    requests.push(Request { companion: file.at.path(), recording: recording.at.path() })
  }

  rng.shuffle(edit requests)
  requests
}

// The paths of the pairs that a whole survey finds intact.
pub fn pairs_in(files: Archive) -> Set<(Text, Text)> {
  Set.of(take_survey(files).intact.map(pair => paths_of(pair, files)))
}

fn paths_of(pair: Pair, files: Archive) -> (Text, Text) {
  (files.companions[pair.companion].at.path(), files.recordings[pair.recording].at.path())
}
