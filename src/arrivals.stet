// Names a companion after its recording, and works out how the survey would then read it.
import ./archive { Companion }
import ./locations { Location }
import ./recording_names { RecordingNames }
import ./recordings { Recording }

fn named_after(
  recording: Recording,
  kind_tag: Str,
  companion: Companion,
  recording_names: RecordingNames,
) -> Companion {
  (_, some(extension)) = companion.at.name.cut_last('.') else panic("a companion has an extension")
  language_tag = if companion.label.slot.language is some(code) { ".{code}" } else { "" }
  name = "{recording.stem}{kind_tag}{language_tag}.{extension}"
  at = Location { folder: recording.at.folder, name }
  Companion { ..Companion(at, companion.clues, recording_names), is_brought: true }
}

// Returns the companion as it would be once it's moved to the recording.
pub fn arrival_of(
  companion: Companion,
  recording: Recording,
  recording_names: RecordingNames,
) -> Companion {
  kind = companion.label.slot.kind
  plain = named_after(recording, "", companion, recording_names)
  if plain.label.slot.kind == kind { return plain }
  named_after(recording, ".{kind.name}", companion, recording_names)
}

// One that had no language may gain one.
pub fn keeps_label(before: Companion, after: Companion) -> Bool {
  (was, now) = (before.label.slot, after.label.slot)
  now.kind == was.kind and (was.language is none or now.language == was.language)
}
