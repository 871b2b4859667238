// Builds and surveys archives that exist only as a listing.
import ./archive { Archive, Companion, Location, Recording }
import ./clues { clues_in }
import ./labels
import ./survey { take_survey }
import ./verdicts { Fit }

// Each line is a path. After " = " comes a recording's size, or a companion's text with | between
// its lines.
pub fn archive_of(listing: Str) -> Archive {
  var files = Archive {}
  for line in listing.lines() {
    (path, contents) = line.cut_text(" = ")
    at = Location.of(path)
    match labels.label_of(at.folder, at.name) else panic("{path} isn't part of an archive") {
      :recording(stem) =>
        files.recordings.push(Recording { at, stem, size: (contents else "1").to_int() })
      :companion(label) =>
        files.companions.push(Companion(at, label, clues_in((contents else "").replace("|", "\n"))))
    }
  }

  files
}

// Returns a line for each companion, unless a recording of its name is beside it.
pub fn outcome(listing: Str) -> Text {
  files = archive_of(listing)
  var lines = List<Text>()
  found = take_survey(files)
  for one in found.renamed {
    lines.push(
      "{files.companions[one.pair.companion].at.path()} is with {files.recordings[one.pair.recording].at.path()}"
    )
  }

  for companion, verdict in found.verdicts {
    (word, shown): (Str, List<Fit>) = match verdict {
      :intact => continue
      :reunion(fit) => ("->", [fit])
      :tie(fits) => ("ties", fits)
      :contested(fit, _) => ("contests", [fit])
      :overshadowed(fit, _) | :weak(fit) => ("maybe", [fit])
      :outdone(fit, _) | :no_room(fit) => ("can't have", [fit])
      :unmatched => ("is lost", [])
    }

    paths = shown.map(fit => " {files.recordings[fit.recording].at.path()}").join(" |")
    lines.push("{files.companions[companion].at.path()} {word}{paths}")
  }

  lines.join("\n")
}
