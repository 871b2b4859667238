// Finds the pairs that are still together.
import unicode
import ./archive { Archive }
import ./verdicts { Pair }

// A companion is with the recordings in its folder that have its name. There may be several, such
// as a.wav and a.mp3. Case and the encoding of accents count only if they tell recordings apart.
pub fn with_same_name(files: Archive) -> List<Pair> {
  var by_name = Map<(Text, Text), List<Size>>()
  for index, recording in files.recordings {
    by_name.get_or_insert((recording.at.folder, unicode.name_key(recording.stem)), []).push(index)
  }

  var found = List<Pair>()
  for index, companion in files.companions {
    for stem in companion.label.stems {
      alike = by_name.get((companion.at.folder, unicode.name_key(stem))) else continue
      exact = alike.filter(recording => files.recordings[recording].stem == stem)
      for recording in if exact.is_empty() { alike } else { exact } {
        found.push(Pair { companion: index, recording })
      }

      break
    }
  }

  found
}
