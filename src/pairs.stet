// Finds the pairs that are still together.
import unicode
import ./archive { Archive, Companion }
import ./name_index { NameIndex, has_key }
import ./verdicts { Pair, is_orphan }

spec fn is_named(files: Archive, recording: Size, folder: Text, key: Text) -> Bool {
  files.recordings.get(recording) is some(file)
    and file.at.folder == folder
    and has_key(file.stem, key)
}

// The recording is in the companion's folder, and has its name, with or without its tags.
spec fn is_namesake(files: Archive, companion: Companion, recording: Size) -> Bool {
  any name in companion.label.name.partner_stems {
    unicode.name_key(name) returns _
      and is_named(files, recording, companion.at.folder, unicode.name_key(name))
  }
}

pub spec fn are_alike(files: Archive, pair: Pair) -> Bool {
  files.companions.get(pair.companion) is some(companion)
    and is_namesake(files, companion, pair.recording)
}

// A companion is with the recordings in its folder that have its name. There may be several, such
// as a.wav and a.mp3.
pub fn with_same_name(files: Archive) -> List<Pair> {
  claim every pair in result { are_alike(files, pair) }
  claim every pair: Pair {
    if are_alike(files, pair) { not is_orphan(result, pair.companion) }
  }

  by_stem = NameIndex(files.recordings, :stem)
  var found = List<Pair>()
  for index, companion in files.companions {
    invariant every pair: Pair {
      if pair.companion < index and are_alike(files, pair) { not is_orphan(found, pair.companion) }
    }

    partners =
      by_stem.find(companion.at.folder, companion.label.name.partner_stems, files.recordings)
    found.append(partners.map(recording => Pair { companion: index, recording }))
  }

  found
}

// Returns the intact pairs as they count toward doubles. There a.mp3.txt is with a.mp3 alone,
// though it fills its place in a.wav too.
pub fn as_counted(files: Archive, intact: [Pair]) -> List<Pair> {
  by_file_name = NameIndex(files.recordings, :file_name)
  counted = intact.flat_map(pair => {
    file = files.companions[pair.companion]
    named = by_file_name.find(file.at.folder, file.label.name.partner_stems, files.recordings)
    if named.is_empty() { return [pair] }
    named.map(recording => Pair { ..pair, recording })
  })

  Set.of(counted).keys()
}
