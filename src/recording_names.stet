// What the recordings' names say about a companion's: whether the language that it ends in may be
// a word of its title, as in "Chant bambara".
import text_search
import ./fragments { keys_of }
import ./languages { is_language_name }
import ./name_index { NameIndex }
import ./recordings { Recording }
import ./splitting { fragments_of, title_of }

pub type RecordingNames {
  // Each run of words that comes just before a language's name.
  before_language: Set<Text> = Set(),
  // The names that are nothing but a language's.
  lone_languages: Set<Text> = Set(),
  pub readonly by_stem: NameIndex,
}

pub fn RecordingNames.new(recordings: [Recording]) -> RecordingNames {
  var found = RecordingNames { by_stem: NameIndex(recordings, :stem) }
  for recording in recordings {
    title = title_of(recording.at.folder, recording.stem)
    name = title.borrowed + title.own
    for at, fragment in name {
      if not is_language_name(fragment.spelling) { continue }
      for start in 0..at { found.before_language.add(keys_of(name[start..at])) }
      if name.size == 1 {
        found.lone_languages.add(text_search.fold(fragment.spelling))
      }
    }
  }

  found
}

// Whether some recording's name has these words, followed by any language's name. If there are no
// words, its name has to be just this `language`, or "Chant peul.mp3" would untag "francais.srt".
pub fn RecordingNames.has_like(self, words: Str, language: Str) -> Bool {
  before = fragments_of(words)
  if before.is_empty() { return @lone_languages.has(text_search.fold(language)) }
  @before_language.has(keys_of(before))
}
