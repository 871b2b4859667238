// Takes the tags, such as "fr" or "notes", out of a companion's name.
import text_search
import ./extensions { recording_stem }
import ./languages { before_region, is_language_name, language_code }
import ./numerals { roman_value }
import ./verdicts { Kind }
import ./words { words_of }

const transcript_words = words_of(
  "subs subtitles transcript transcripts transcription transcriptions translation traduction"
)

const notes_words = words_of("note notes fiche fiches remarques")

// Without a dot before it, "man" is a word of the title.
const ordinary_words = words_of("man ses")

pub const separators = ascii_set(" ._-()[]")
const opening_brackets = ascii_set("([")

pub type Tag = kind(Kind) | language(Text)

// A companion's name, without its extension. The examples are for "a (1).fr.notes.txt".
pub data CompanionName {
  // The name without any of its tags, "a (1". Go by this one to compare, sort or number companions.
  untagged: Text,
  // The longer forms that it had as the tags came off, "a (1).fr.notes" and "a (1).fr". A recording
  // may have a tag in its own name.
  tagged: List<Text>,
  // The exact stems that make a recording beside it its partner, longest first. A tag takes
  // separators with it that may be the name's, so these have "a (1)" too.
  partner_stems: List<Text>,
}

// One way to read a companion's name. Of two `tags` of one sort, the first counts.
pub data Reading { name: CompanionName, tags: List<Tag> }

pub fn tag_of(word: Str, follows_dot: Bool) -> Tag? {
  if roman_value(word) is not none { return none }
  folded = text_search.fold(word)
  if transcript_words.has(folded) { return :kind(:transcript) }
  if notes_words.has(folded) { return :kind(:notes) }
  if ordinary_words.has(folded) and not follows_dot { return none }
  if language_code(word) is some(code) { return :language(code) }
  if follows_dot and word.size == 2 and word.bytes.all(byte => byte is 'a'..='z') {
    return :language(word)
  }

  none
}

// Splits "a_b (c)" into "a_b (" and "c".
fn cut_last_word(stem: Str) -> (Str, Str) {
  trimmed = stem.trim_end_chars(separators)
  start = trimmed.bytes.find_last_where(byte => separators.has(byte)).map(at => at + 1) else 0
  (trimmed[..start], trimmed[start..])
}

// A part such as "II" is never a region. Unless it's written as in "de-CH", the language has to be
// a known one, and the region can't be a second language.
fn is_with_region(language: Str, region: Str) -> Bool {
  if region.size != 2 or not region.bytes.all(byte => byte.is_letter()) { return false }
  if roman_value(region) is not none { return false }
  if language.size == 2 and region == region.upper_ascii() { return true }
  language.size <= 3 and language_code(language) is not none and language_code(region) is none
}

// Splits a tag off the end of a stem. A region is dropped with its language, as in "a.fr-FR".
fn cut_last_tag(stem: Str) -> (Str, Tag)? {
  if stem.cut_last('.') is (before, some(last))
      and last.cut_in(before_region) is (language, some(region))
      and is_with_region(language, region)
      and tag_of(language, follows_dot: true) is some(tag) {
    return (before, tag)
  }

  (before, word) = cut_last_word(stem)
  (before.trim_end_chars(separators), try tag_of(word, follows_dot: before.ends_with(".")))
}

// Before the end of a name, most names of languages are words of the title, as in "en bambara 2".
const inner_languages = words_of("bm fr")

// What's left of "[notes] duga fr (2)" without the tags before its last word.
data InnerTags {
  tags: List<Tag>,
  // Each tag takes the separators after it, which leaves "[duga 2)".
  rest: Text,
  // Each tag takes its own brackets and leaves the name's, as in "duga (2)".
  rest_with_brackets: Text,
}

fn strip_inner_tags(stem: Str) -> InnerTags {
  var tags = List<Tag>(), kept = "", bracketed = "", rest = stem
  while rest.bytes.find_in(separators) is some(end) {
    next = rest.bytes.skip(end, separators)
    word = rest[..end]
    if tag_of(word, follows_dot: false) is some(tag)
        and (tag is :kind(_) or inner_languages.has(word.lower_ascii())) {
      tags.push(tag)
      gap = rest[end..next]
      if gap[0] is ')' | ']' { bracketed = bracketed.trim_end_chars(opening_brackets) }
      if gap.bytes.find_in(opening_brackets) is some(at) { bracketed.add(gap[at..]) }
    } else {
      kept.add(rest[..next])
      bracketed.add(rest[..next])
    }

    rest = rest[next..]
  }

  InnerTags { tags, rest: kept + rest, rest_with_brackets: bracketed + rest }
}

// Returns the stem with each part of the separators that begin `cut_off`, from none to all. A dot
// just before a tag is the tag's own, as it is an extension's.
fn with_endings(stem: Str, cut_off: Str) -> List<Text> {
  gap = cut_off[..cut_off.bytes.skip(0, separators)].trim_suffix(".")
  List.filled_by(gap.size + 1, size => "{stem}{gap[..size]}")
}

// If the name comes down to `title` as its last tags come off, no more come off its end.
pub fn strip_tags(whole: Str, title: Str? = none) -> Reading {
  var stem = whole, tagged = List<Text>(), partner_stems: List<Text> = [whole], tags = List<Tag>()
  while title != stem and cut_last_tag(stem) is some((shorter, tag)) {
    tags.push(tag)
    tagged.push(stem)
    stem = shorter
    partner_stems.append(with_endings(stem, whole[stem.size..]))
  }

  inner = strip_inner_tags(stem)
  tags.extend(inner.tags)
  if inner.rest != stem {
    tagged.push(stem)
    for rest in [inner.rest, inner.rest_with_brackets] {
      partner_stems.append(with_endings(rest, whole[stem.size..]))
    }
  }

  // A recording's extension comes off as a tag does, as in "a.mp3.txt".
  untagged = recording_stem(inner.rest) else inner.rest[..]
  if untagged != inner.rest { tagged.push(inner.rest) }
  partner_stems.append(partner_stems.filter_map(one => copy try recording_stem(one)))
  partner_stems.sort_by(one => -one.size)
  Reading { name: CompanionName { untagged, tagged, partner_stems }, tags }
}

fn has_open_bracket(text: Str) -> Bool {
  var depth = 0
  for byte in text.bytes {
    if opening_brackets.has(byte) { depth += 1 }
    if byte is ')' | ']' and depth > 0 { depth -= 1 }
  }

  depth > 0
}

// A language's name that ends a companion's, and the words before it, with and without their tags.
pub data LanguageEnding { language: Str, before: Str, untagged_before: Text }

// Returns none unless that ending could be a word of the title. After a dot or in brackets, it's
// always a tag.
pub fn language_ending_of(stem: Str) -> LanguageEnding? {
  (before, word) = cut_last_word(stem)
  if not is_language_name(word) or before.ends_with(".") or has_open_bracket(before) { return none }
  LanguageEnding { language: word, before, untagged_before: strip_inner_tags(before).rest }
}
