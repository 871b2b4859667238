// Picks out what a companion's text says about its recording.
import system
import text_search
import unicode
import ./extensions { recording_stem }
import ./languages { before_region, language_code }
import ./sizes {
  StatedSize, is_colon_of_time, is_multiple_of_bytes, sizes_in, without_restatements, without_times,
}
import ./words { words_of }

pub data Clues {
  sizes: List<StatedSize> = [],
  recording_name: Text? = none,  // without its folder or extension
  language: Text? = none,
  opening: Text? = none,  // the first words, for a listener to go by
}

// Returns none unless it has UTF-16's byte-order mark, as from Notepad.
pub fn from_utf16(bytes: [u8]) -> Text? {
  if bytes is [0xff, 0xfe, ..] {
    return Text.from_utf16(bytes[2..].chunks(2).filter_map(pair => pair.le16(0)))
  }

  if bytes is [0xfe, 0xff, ..] {
    return Text.from_utf16(bytes[2..].chunks(2).filter_map(pair => pair.be16(0)))
  }

  none
}

// Reads UTF-16, UTF-8 or Latin-1.
fn decode(bytes: [u8]) -> Text {
  if from_utf16(bytes) is some(text) { return text }
  text = bytes.trim_partial_char().utf8() else return Text.from_latin1(bytes)
  text.trim_prefix("\u{feff}")
}

const size_labels = words_of("size filesize taille poids bytes octets")

const name_labels =
  words_of("audio enregistrement fichier file filename media original recording source video")

// A label such as "Previous recording" isn't about the companion's own.
const other_labels = words_of("""
  autre autres next other others precedent precedente precedentes precedents previous related
  suivant suivante suivantes suivants
  """)

const language_labels = words_of("language langue lang")

// A label such as "Original language" is about the recording, and a translation has its own too.
const original_labels = words_of("audio enregistrement origine original originale recording source")

// A line such as "File size: 12 MB". Its colon or equals sign is at `label_end_at`.
data Field { label: List<Text>, value: Str, label_end_at: Size }

const label_end = ascii_set(":=")
const label_gaps = ascii_set(" \t_-*#()'\"")
const emphasis = ascii_set("*_")
const line_ends = ascii_set("\r\n")
const max_label_words = 4

// This runs on every line of a transcript, where even the cost of a call shows.
inline fn field_of(line: Str) -> Field? {
  (label, value) = line.cut_in(label_end)
  rest = try value
  words = text_search.fold(label.replace("\u{a0}", " ")).split_in(label_gaps).filter_map(word => {
    if word.is_empty() { none } else { copy word }
  })

  if not 1 <= words.size <= max_label_words { return none }

  // A label's emphasis may close after the colon, as in "**Language:** fr".
  Field { label: words, value: rest.trim_start_chars(emphasis).trim(), label_end_at: label.size }
}

// This runs three times on each line with a time or a speaker, and costs much less when inlined.
inline fn Field.is_labeled(self, words: Set<Text>) -> Bool { @label.any(word => words.has(word)) }

// Any punctuation sets such a word apart, as in "L’autre fichier" or "Previous/next file".
fn Field.is_about_another(self) -> Bool {
  @label.any(part => {
    unicode
      .split_where(part, char => not unicode.is_letter(char))
      .any(word => other_labels.has(word))
  })
}

fn Field.sizes(self) -> List<StatedSize> {
  if @label.first_where(word => is_multiple_of_bytes(word)) is some(unit)
      and not @value.bytes.any(byte => byte.is_letter()) {
    return sizes_in("{@value} {unit}", is_labeled: true)
  }

  sizes_in(@value, is_labeled: true)
}

const before_name = ascii_set("/\\\"`")
const extension_chars = ascii_set_where(byte => byte is 'a'..='z' | 'A'..='Z' | '0'..='9')

// Finds "Duga 1.2" in "Duga 1.2.WAV (12 MB)".
fn stem_in(text: Str) -> Text? {
  for at, byte in text.bytes {
    if byte == '.'
        and recording_stem(text[..text.bytes.skip(at + 1, extension_chars)]) is some(stem) {
      return stem
    }
  }

  none
}

// ELAN's MEDIA_URL needn't be the first attribute on its line.
fn Field.has_url(self) -> Bool { @label.has("url") or @value.contains("MEDIA_URL") }

// Bytes that aren't UTF-8 are read as they are in a file's own name.
fn url_decoded(url: Str) -> Text { system.decode_file_name(url.percent_decode_lenient()) }

// Returns none unless the line has a label for a size. A time's colon ends no such label, or
// "Size 45:30 480 MB" would say 30 480 MB, so there the label has to run on to a later colon.
fn labeled_sizes(line: Str, field: Field) -> List<StatedSize>? {
  if not field.is_labeled(size_labels) { return none }
  if not is_colon_of_time(line, field.label_end_at) { return field.sizes() }
  field_of(without_times(line))?.sizes()
}

// Reads the line in the first way that applies: as a labeled size, as a URL, or as prose.
fn sizes_of_field(line: Str, field: Field) -> List<StatedSize> {
  if labeled_sizes(line, field) is some(sizes) { return sizes }
  if field.has_url() { return sizes_in(url_decoded(line), is_labeled: false) }
  sizes_in(line, is_labeled: false)
}

// Finds "ZOOM0012" in `E:\Kela\ZOOM0012.WAV (12 MB)`. A URL is split before it's decoded, since an
// escaped quote or backslash is part of the name.
fn Field.recording_name(self) -> Text? {
  if not @is_labeled(name_labels) or @is_about_another() { return none }
  is_url = @has_url()
  for part in @value.split_in(before_name) {
    stem = if is_url { stem_in(url_decoded(part)) } else { stem_in(part) }
    if stem is not none { return stem }
  }

  none
}

fn without_full_stop(text: Str) -> Str { unicode.trim(unicode.trim(text).trim_suffix(".")) }

// Turns "bm (Kela (Mali))" into "bm ".
fn without_closing_remark(text: Str) -> Str {
  if not text.ends_with(")") { return text }
  var depth = 0
  for at, byte in reverse text.bytes {
    if byte == ')' { depth += 1 }
    if byte == '(' { depth -= 1 }
    if depth == 0 { return text[..at] }
  }

  text
}

fn is_two_letters(text: Str) -> Bool { text.size == 2 and text.bytes.all(byte => byte.is_letter()) }

// A region is two letters, or three digits as in "es-419".
fn without_region(text: Str) -> Str {
  (language, some(region)) = text.cut_in(before_region) else return text
  is_numeric = region.size == 3 and region.bytes.all(byte => byte.is_digit())
  if is_two_letters(region) or is_numeric { language } else { text }
}

fn Field.language(self) -> Text? {
  if not @is_labeled(language_labels) { return none }

  // The full stop may come before the remark or after it.
  name = without_region(without_full_stop(without_closing_remark(without_full_stop(@value))))
  if language_code(name) is some(code) { return code }
  if is_two_letters(name) { name.lower_ascii() } else { none }
}

const opening_columns = 80

// Markup, times and headings such as "WEBVTT" aren't prose.
fn is_prose(line: Str) -> Bool {
  not line.trim().starts_with("<")
    and line.words().filter(word => word.chars.any(char => unicode.is_letter(char))).size >= 2
}

// What one line says, whatever the others do.
data LineClues {
  sizes: List<StatedSize>,
  recording_name: Text? = none,
  language: Text? = none,
  is_original_language: Bool = false,
}

fn LineClues.new(line: Str) -> LineClues {
  field = field_of(line) else return LineClues { sizes: sizes_in(line, is_labeled: false) }
  language = field.language()
  LineClues {
    sizes: sizes_of_field(line, field),
    recording_name: field.recording_name(),
    language,
    is_original_language: language is not none and field.is_labeled(original_labels),
  }
}

fn LineClues.is_empty(self) -> Bool {
  @sizes.is_empty() and @recording_name is none and @language is none
}

// The original's language counts only if no line states another.
fn language_in(lines: [LineClues]) -> Text? {
  own = lines.first_where(line => line.language is not none and not line.is_original_language)
  own?.language else lines.first_where(line => line.language is not none)?.language
}

// A long transcript has few lines with a clue, so only those are kept.
pub fn clues_in(bytes: [u8]) -> Clues {
  var lines = List<LineClues>(), opening: Text? = none
  for text in decode(bytes).split_in(line_ends) {
    if text.is_empty() { continue }
    line = LineClues(text)
    if not line.is_empty() {
      lines.push(line)
    } else if opening is none and is_prose(text) {
      opening = unicode.truncate(text.trim(), opening_columns)
    }
  }

  Clues {
    sizes: without_restatements(lines.flat_map(line => line.sizes)),
    recording_name: lines.first_where(line => line.recording_name is not none)?.recording_name,
    language: language_in(lines),
    opening,
  }
}
