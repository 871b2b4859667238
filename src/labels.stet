// What a companion's path says about it: its name, its kind and its language.
import text_search
import ./extensions { recording_stem }
import ./languages { before_region, is_language_name, language_code }
import ./numerals { roman_value }
import ./titles { Titles }
import ./verdicts { Kind, Slot }
import ./words { words_of }

const transcript_words = words_of(
  "subs subtitles transcript transcripts transcription transcriptions translation traduction"
)

const notes_words = words_of("note notes fiche fiches remarques")

// Without a dot before it, "man" is a word of the title.
const ordinary_words = words_of("man ses")

pub const separators = ascii_set(" ._-()[]")
const opening_brackets = ascii_set("([")

pub data CompanionLabel {
  slot: Slot,
  // Its name as the tags come off. For "a.fr.srt", that's "a.fr" and "a".
  stems: List<Text>,
  // What a recording of its name may be called, longest first. A tag takes separators with it that
  // may be the name's, so "a (1).fr.srt" has the stem "a (1", and the name "a (1)" too.
  names: List<Text>,
} where stems.size > 0

// Returns the name without any of its tags.
pub fn CompanionLabel.stem(self) -> Str { @stems[@stems.size - 1] }

type Tag = kind(Kind) | language(Text)

fn tag_of(word: Str, follows_dot: Bool) -> Tag? {
  if roman_value(word) is not none { return none }
  folded = text_search.fold(word)
  if transcript_words.has(folded) { return :kind(:transcript) }
  if notes_words.has(folded) { return :kind(:notes) }
  if ordinary_words.has(folded) and not follows_dot { return none }
  if language_code(word) is some(code) { return :language(code) }
  if follows_dot and word.size == 2 and word.bytes.all(byte => byte is 'a'..='z') {
    return :language(word)
  }

  none
}

// Splits "a_b (c)" into "a_b (" and "c".
fn cut_last_word(stem: Str) -> (Str, Str) {
  trimmed = stem.trim_end_chars(separators)
  start = trimmed.bytes.find_last_where(byte => separators.has(byte)).map(at => at + 1) else 0
  (trimmed[..start], trimmed[start..])
}

// A part such as "II" is never a region. Unless it's written as in "de-CH", the language has to be
// a known one, and the region can't be a second language.
fn is_with_region(language: Str, region: Str) -> Bool {
  if region.size != 2 or not region.bytes.all(byte => byte.is_letter()) { return false }
  if roman_value(region) is not none { return false }
  if language.size == 2 and region == region.upper_ascii() { return true }
  language.size <= 3 and language_code(language) is not none and language_code(region) is none
}

// Splits a tag off the end of a stem. A region is dropped with its language, as in "a.fr-FR".
fn cut_last_tag(stem: Str) -> (Str, Tag)? {
  if stem.cut_last('.') is (before, some(last))
      and last.cut_in(before_region) is (language, some(region))
      and is_with_region(language, region)
      and tag_of(language, follows_dot: true) is some(tag) {
    return (before, tag)
  }

  (before, word) = cut_last_word(stem)
  (before.trim_end_chars(separators), try tag_of(word, follows_dot: before.ends_with(".")))
}

// Before the end of a name, most names of languages are words of the title, as in "en bambara 2".
const inner_languages = words_of("bm fr")

// Turns "notes_duga_2" and "duga_fr_2" into "duga_2", and adds their tags. The second result keeps
// the name's own brackets and drops the tag's, so "[notes] duga fr (2)" is "duga (2)".
fn strip_inner_tags(stem: Str, edit tags: List<Tag>) -> (Text, Text) {
  var kept = "", bracketed = "", rest = stem
  while rest.bytes.find_in(separators) is some(end) {
    next = rest.bytes.skip(end, separators)
    word = rest[..end]
    if tag_of(word, follows_dot: false) is some(tag)
        and (tag is :kind(_) or inner_languages.has(word.lower_ascii())) {
      tags.push(tag)
      gap = rest[end..next]
      if gap[0] is ')' | ']' { bracketed = bracketed.trim_end_chars(opening_brackets) }
      if gap.bytes.find_in(opening_brackets) is some(at) { bracketed.add(gap[at..]) }
    } else {
      kept.add(rest[..next])
      bracketed.add(rest[..next])
    }

    rest = rest[next..]
  }

  (kept + rest, bracketed + rest)
}

// Returns the stem with each part of the separators that begin `cut_off`, from none to all. A dot
// just before a tag is the tag's own, as it is an extension's.
fn with_endings(stem: Str, cut_off: Str) -> List<Text> {
  gap = cut_off[..cut_off.bytes.skip(0, separators)].trim_suffix(".")
  List.filled_by(gap.size + 1, size => "{stem}{gap[..size]}")
}

// One way to read a companion's name. Its `stems` and `names` are as in a CompanionLabel.
data Reading { stems: List<Text>, names: List<Text>, tags: List<Tag> }

// If the name comes down to `title` as its last tags come off, no more come off its end.
fn strip_tags(whole: Str, title: Str = "") -> Reading {
  var stem = whole, stems: List<Text> = [whole], names: List<Text> = [whole], tags = List<Tag>()
  while stem != title and cut_last_tag(stem) is some((shorter, tag)) {
    tags.push(tag)
    stem = shorter
    stems.push(stem)
    names.append(with_endings(stem, whole[stem.size..]))
  }

  (rest, bracketed) = strip_inner_tags(stem, edit tags)
  if rest != stem {
    stems.push(rest)
    for name in [rest, bracketed] { names.append(with_endings(name, whole[stem.size..])) }
  }

  if recording_stem(rest) is some(shorter) { stems.push(shorter) }
  names.append(names.filter_map(name => copy try recording_stem(name)))
  Reading { stems, names: names.sorted_by(name => -name.size), tags }
}

fn has_open_bracket(text: Str) -> Bool {
  var depth = 0
  for byte in text.bytes {
    if opening_brackets.has(byte) { depth += 1 }
    if byte is ')' | ']' and depth > 0 { depth -= 1 }
  }

  depth > 0
}

// Whether the stem ends in a language's name, in the way that some recording's title does.
fn ends_like_title(stem: Str, titles: Titles) -> Bool {
  (before, word) = cut_last_word(stem)
  if not is_language_name(word) or before.ends_with(".") or has_open_bracket(before) {
    return false
  }

  var inner_tags = List<Tag>()
  (untagged, _) = strip_inner_tags(before, edit inner_tags)
  titles.has_like(before, word) or titles.has_like(untagged, word)
}

// The "peul" of "Chant peul.txt" may be a word of the title, but not if that would part it from a
// Chant.mp3 beside it.
fn read_name(folder: Str, whole: Str, titles: Titles) -> Reading {
  tagged = strip_tags(whole)
  for stem in tagged.stems {
    if not ends_like_title(stem, titles) { continue }
    titled = strip_tags(whole, title: stem)
    if titles.has_any_in(folder, titled.names) or not titles.has_any_in(folder, tagged.names) {
      return titled
    }
  }

  tagged
}

pub fn label_of(folder: Str, name: Str, titles: Titles) -> CompanionLabel {
  (whole, some(extension)) = name.cut_last('.') else panic("a companion has an extension")
  Reading { stems, names, tags: in_name } = read_name(folder, whole, titles)

  // The first tag of each sort wins, so the name outranks the extension, and both outrank a folder
  // such as transcripts/fr.
  var tags = in_name
  if extensions.is_for_transcripts(extension) { tags.push(:kind(:transcript)) }
  for part in reverse folder.split('/').list() {
    tag = tag_of(part, follows_dot: false) else break
    tags.push(tag)
  }

  var slot = Slot { kind: :notes }
  for tag in reverse tags {
    match tag {
      :kind(kind) => slot.kind = kind
      :language(code) => slot.language = code
    }
  }

  CompanionLabel { slot, stems, names }
}
