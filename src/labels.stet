// What a companion's path says about it: its name, its kind and its language.
import ./extensions
import ./recording_names { RecordingNames }
import ./tags { CompanionName, Reading, language_ending_of, strip_tags, tag_of }
import ./verdicts { Slot }

pub data CompanionLabel { slot: Slot, name: CompanionName }

// Whether the stem ends in a language's name, in the way that some recording's title does.
fn ends_like_title(stem: Str, recording_names: RecordingNames) -> Bool {
  ending = language_ending_of(stem) else return false
  recording_names.has_like(ending.before, ending.language)
    or recording_names.has_like(ending.untagged_before, ending.language)
}

// The "peul" of "Chant peul.txt" may be a word of the title, but not if that would part it from a
// Chant.mp3 beside it.
fn read_name(folder: Str, whole: Str, recording_names: RecordingNames) -> Reading {
  as_tags = strip_tags(whole)
  for stem in as_tags.name.tagged {
    if not ends_like_title(stem, recording_names) { continue }
    as_title = strip_tags(whole, title: stem)
    if recording_names.by_stem.has_any(folder, as_title.name.partner_stems)
        or not recording_names.by_stem.has_any(folder, as_tags.name.partner_stems) {
      return as_title
    }
  }

  as_tags
}

pub fn label_of(folder: Str, file_name: Str, recording_names: RecordingNames) -> CompanionLabel {
  (whole, some(extension)) = file_name.cut_last('.') else panic("a companion has an extension")
  Reading { name, tags: in_name } = read_name(folder, whole, recording_names)

  // The first tag of each sort wins, so the name outranks the extension, and both outrank a folder
  // such as transcripts/fr.
  var tags = in_name
  if extensions.is_for_transcripts(extension) { tags.push(:kind(:transcript)) }
  for part in reverse folder.split('/').list() {
    tag = tag_of(part, follows_dot: false) else break
    tags.push(tag)
  }

  var slot = Slot { kind: :notes }
  for tag in reverse tags {
    match tag {
      :kind(kind) => slot.kind = kind
      :language(code) => slot.language = code
    }
  }

  CompanionLabel { slot, name }
}
