// Picks out what a companion's text says about its recording.
import text_search
import ./labels { words_of }
import ./sizes { StatedSize, sizes_in }

pub data Clues { sizes: List<StatedSize> = [] }

// Reads UTF-16 if it has a byte-order mark, as from Notepad, and else UTF-8 or Latin-1.
fn decode(bytes: [u8]) -> Text {
  if bytes is [0xff, 0xfe, ..] {
    return Text.from_utf16(bytes[2..].chunks(2).filter_map(pair => pair.le16(0)))
  }

  if bytes is [0xfe, 0xff, ..] {
    return Text.from_utf16(bytes[2..].chunks(2).filter_map(pair => pair.be16(0)))
  }

  text = bytes.trim_partial_char().utf8() else return Text.from_latin1(bytes)
  text.trim_prefix("\u{feff}")
}

const size_labels = words_of("size filesize taille poids bytes octets")

// A line such as "File size: 12 MB".
data Field { label: List<Text>, value: Str }

const label_end = ascii_set(":=")
const label_gaps = ascii_set(" \t_-*#()'\"")
const line_ends = ascii_set("\r\n")
const max_label_words = 3

fn field_of(line: Str) -> Field? {
  (label, value) = line.cut_in(label_end)
  rest = try value
  words = text_search.fold(label.replace("\u{a0}", " ")).split_in(label_gaps).filter_map(word => {
    if word.is_empty() { none } else { copy word }
  })

  if 1 <= words.size <= max_label_words { Field { label: words, value: rest.trim() } } else { none }
}

fn Field.is_labeled(self, words: Set<Text>) -> Bool { @label.any(word => words.has(word)) }

pub fn clues_in(bytes: [u8]) -> Clues {
  var found = Clues {}
  for line in decode(bytes).split_in(line_ends) {
    if field_of(line) is some(field) and field.is_labeled(size_labels) {
      found.sizes.append(sizes_in(field.value, is_labeled: true))
    } else {
      found.sizes.append(sizes_in(line, is_labeled: false))
    }
  }

  found
}
