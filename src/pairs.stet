// Finds the pairs that are still together.
import unicode
import ./archive { Archive, Companion }
import ./verdicts { Pair, is_orphan }

type ByName = Map<(Text, Text), List<Size>>

spec fn has_key(name: Text, key: Text) -> Bool {
  unicode.name_key(name) returns _ and unicode.name_key(name) == key
}

spec fn is_named(files: Archive, recording: Size, folder: Text, key: Text) -> Bool {
  files.recordings.get(recording) is some(file)
    and file.at.folder == folder
    and has_key(file.stem, key)
}

// The recording is in the companion's folder, and has its name, with or without its tags.
spec fn is_namesake(files: Archive, companion: Companion, recording: Size) -> Bool {
  any name in companion.label.name.partner_stems {
    unicode.name_key(name) returns _
      and is_named(files, recording, companion.at.folder, unicode.name_key(name))
  }
}

pub spec fn are_alike(files: Archive, pair: Pair) -> Bool {
  files.companions.get(pair.companion) is some(companion)
    and is_namesake(files, companion, pair.recording)
}

// Lists the first `count` recordings, each under its folder and its name.
spec fn lists_first(by_name: ByName, files: Archive, count: Int) -> Bool {
  (every key, alike in by_name {
    alike.size > 0 and every recording in alike { is_named(files, recording, key.0, key.1) }
  })
    and every recording, file in files.recordings {
      if recording < count {
        unicode.name_key(file.stem) returns _
          and by_name.has((file.at.folder, unicode.name_key(file.stem)))
      }
    }
}

fn recordings_by_name(files: Archive) -> ByName {
  claim lists_first(result, files, files.recordings.size)

  var by_name = ByName()
  for index, recording in files.recordings {
    invariant lists_first(by_name, files, index)

    by_name.get_or_insert((recording.at.folder, unicode.name_key(recording.stem)), []).push(index)
  }

  by_name
}

// Of recordings whose names are alike, returns those that are spelled just as the longest of the
// companion's names that any is, or else all of them.
fn closest(alike: [Size], companion: Companion, is_called: fn(Size, Str) -> Bool) -> List<Size> {
  for name in companion.label.name.partner_stems {
    exact = alike.filter(recording => is_called(recording, name))
    if not exact.is_empty() { return exact }
  }

  copy alike
}

fn partners_of(companion: Companion, files: Archive, by_name: ByName) -> List<Size> {
  proved require lists_first(by_name, files, files.recordings.size)
  claim every recording in result { is_namesake(files, companion, recording) }
  claim every recording: Size {
    if is_namesake(files, companion, recording) { result.size > 0 }
  }

  for name in companion.label.name.partner_stems {
    alike = by_name.get((companion.at.folder, unicode.name_key(name))) else continue
    return closest(alike, companion, (recording, stem) => files.recordings[recording].stem == stem)
  }

  []
}

// A companion is with the recordings in its folder that have its name. There may be several, such
// as a.wav and a.mp3. Case and the encoding of accents count only if they tell recordings apart.
pub fn with_same_name(files: Archive) -> List<Pair> {
  claim every pair in result { are_alike(files, pair) }
  claim every pair: Pair {
    if are_alike(files, pair) { not is_orphan(result, pair.companion) }
  }

  by_name = recordings_by_name(files)
  var found = List<Pair>()
  for index, companion in files.companions {
    invariant every pair: Pair {
      if pair.companion < index and are_alike(files, pair) { not is_orphan(found, pair.companion) }
    }

    partners = partners_of(companion, files, by_name)
    found.append(partners.map(recording => Pair { companion: index, recording }))
  }

  found
}

// Returns the recordings beside a companion whose whole file name it has, as a.mp3.txt has a.mp3's.
fn named_in_full(companion: Companion, files: Archive, by_file_name: ByName) -> List<Size>? {
  for name in companion.label.name.partner_stems {
    alike = by_file_name.get((companion.at.folder, unicode.name_key(name))) else continue
    return closest(alike, companion, (recording, own) => files.recordings[recording].at.name == own)
  }

  none
}

// Returns the intact pairs as they count toward doubles. There a.mp3.txt is with a.mp3 alone,
// though it fills its place in a.wav too.
pub fn as_counted(files: Archive, intact: [Pair]) -> List<Pair> {
  var by_file_name = ByName()
  for index, file in files.recordings {
    by_file_name.get_or_insert((file.at.folder, unicode.name_key(file.at.name)), []).push(index)
  }

  counted = intact.flat_map(pair => {
    named = named_in_full(files.companions[pair.companion], files, by_file_name) else return [pair]
    named.map(recording => Pair { ..pair, recording })
  })

  Set.of(counted).keys()
}
