// Looks recordings up by folder and name, whatever the name's case or the encoding of its accents.
import unicode
import ./recordings { Recording }

// A recording goes by "a" as a stem, and by "a.mp3" as a file name.
pub type NameForm = stem | file_name

fn name_of(recording: Recording, form: NameForm) -> Str {
  match form {
    :stem => recording.stem
    :file_name => recording.at.name
  }
}

pub spec fn has_key(name: Text, key: Text) -> Bool {
  unicode.name_key(name) returns _ and unicode.name_key(name) == key
}

pub type NameIndex { form: NameForm, by_key: Map<(Text, Text), List<Size>> }

spec fn is_filed(recording: Recording, form: NameForm, key: (Text, Text)) -> Bool {
  recording.at.folder == key.0
    and has_key(if form is :stem { recording.stem } else { recording.at.name }, key.1)
}

// It lists each of these recordings, and only under its own folder and name.
pub spec fn NameIndex.lists(self, recordings: [Recording], form: NameForm) -> Bool {
  @form == form
    and (every key, alike in @by_key {
      alike.size > 0 and every at in alike {
        recordings.get(at) is some(recording) and is_filed(recording, form, key)
      }
    })
    and every recording in recordings {
      any key, _ in @by_key { is_filed(recording, form, key) }
    }
}

pub fn NameIndex.new(recordings: [Recording], form: NameForm) -> NameIndex {
  claim result.lists(recordings, form)

  var index = NameIndex { form, by_key: Map() }
  for at, recording in recordings {
    invariant index.lists(recordings[..at], form)

    key = (recording.at.folder, unicode.name_key(name_of(recording, form)))
    index.by_key.get_or_insert(key, []).push(at)
  }

  index
}

pub fn NameIndex.has_any(self, folder: Str, names: [Text]) -> Bool {
  names.any(name => @by_key.has((copy folder, unicode.name_key(name))))
}

// Of recordings whose names are alike, returns those that are spelled just as the first of the
// `names` that any is, or else all of them.
fn NameIndex.closest(self, alike: [Size], names: [Text], recordings: [Recording]) -> List<Size> {
  for name in names {
    exact = alike.filter(at => name_of(recordings[at], @form) == name)
    if not exact.is_empty() { return exact }
  }

  copy alike
}

pub spec fn has_one_of(recording: Recording, form: NameForm, folder: Text, names: [Text]) -> Bool {
  any name in names {
    unicode.name_key(name) returns _ and is_filed(recording, form, (folder, unicode.name_key(name)))
  }
}

// Returns the recordings in the folder that have the first of these names that any has. Case and
// the encoding of accents count only if they tell those recordings apart.
pub fn NameIndex.find(self, folder: Text, names: [Text], recordings: [Recording]) -> List<Size> {
  proved require @lists(recordings, @form)
  claim every at in result {
    recordings.get(at) is some(recording) and has_one_of(recording, @form, folder, names)
  }

  claim every recording in recordings {
    if has_one_of(recording, @form, folder, names) { result.size > 0 }
  }

  for name in names {
    alike = @by_key.get((folder, unicode.name_key(name))) else continue
    return @closest(alike, names, recordings)
  }

  []
}
