// Breaks a name into fragments.
import text_search
import unicode
import ./fragments { Fragment, Title, has_word }
import ./numerals { roman_value }
import ./sides { Letter, letter_of, mark_sides }
import ./words { words_of }

// Words that say nothing about what was recorded.
const fillers = words_of("""
  and ani at au audio aud cassette cd copie copy de des disc disk disque du en enregistrement et face
  fichier file final in ka la le les new ni no nouveau of old part partie piste pt rec record
  recording side sound tape the track vid video voice voix vol wa zoom
  """)

// Brings French and Bambara spellings together, as in Soundiata, Soundjata and Sunjata.
const respellings = [
  ("ɛ", "e"),
  ("ɔ", "o"),
  ("ɲ", "ny"),
  ("gn", "ny"),
  ("ŋ", "ng"),
  ("ou", "u"),
  ("dj", "j"),
  ("dy", "j"),
  ("dia", "ja"),
  ("die", "je"),
  ("dio", "jo"),
  ("diu", "ju"),
]

const roman_letters = ascii_set("ivx")

fn sound_of(folded: Str) -> Text {
  var respelled = copy folded
  for (from, to) in respellings { respelled = respelled.replace(from, to) }

  // Doubled letters are merged, but not where they may be a numeral, as in "SunjataII" or "IIe".
  rest = respelled.trim_start_chars(roman_letters)
  middle = rest.trim_end_chars(roman_letters)
  var sound = copy respelled[..respelled.size - rest.size], previous = ' '
  for char in middle.chars {
    if char != previous { sound.push_char(char) }
    previous = char
  }

  sound + rest[middle.size..]
}

fn word_fragment(spelling: Text) -> Fragment {
  folded = text_search.fold(unicode.lower(spelling))
  if folded.char_count() == 1 or fillers.has(folded) {
    return Fragment { sort: :filler, key: folded, spelling }
  }

  Fragment { sort: :word, key: sound_of(folded), spelling }
}

fn is_between(digits: Str, size: Int, low: Int, high: Int) -> Bool {
  digits.size == size and digits.parse_digits(10) is some(value) and low <= value <= high
}

fn is_year(digits: Str) -> Bool { is_between(digits, 4, 1900, 2099) }

// A run of letters or of digits. A Roman numeral's `text` is its value in digits. The "d" of
// "d'Abidjan" `is_elided`.
data Run { text: Text, spelling: Text, is_elided: Bool = false }

fn Run.new(text: Str) -> Run { Run { text, spelling: text } }

fn number_fragment(digits: Run) -> Fragment {
  key = digits.text.trim_start_chars("0")
  Fragment {
    sort: if is_year(digits.text) { :year } else { :number },
    key: if key.is_empty() { "0" } else { key },
    spelling: digits.spelling,
  }
}

fn date_fragments(year: Run, month: Run, day: Run) -> List<Fragment>? {
  if not (is_year(year.text)
      and is_between(month.text, 2, 1, 12)
      and is_between(day.text, 2, 1, 31)) {
    return none
  }

  [
    number_fragment(year),
    Fragment {
      sort: :day,
      key: "{month.text}-{day.text}",
      spelling: "{month.spelling}-{day.spelling}",
    },
  ]
}

// Splits a word into runs of digits and runs of letters. A capital after a small letter starts a
// run.
fn split_word(word: Str) -> List<Run> {
  var runs: List<Text> = [""], previous = ' '
  for char in word.chars {
    is_accent = unicode.category(char).label.starts_with("M")
    if is_accent and not unicode.is_letter(previous) { continue }
    is_new_word = unicode.is_upper(char) and unicode.is_lower(previous)
    continues = is_accent
      or (unicode.is_digit(char) and unicode.is_digit(previous))
      or (unicode.is_letter(char) and unicode.is_letter(previous) and not is_new_word)
    if not continues { runs.push("") }

    edit run = runs[runs.size - 1]
    if unicode.digit_value(char) is some(digit) {
      run.add_int(digit)
    } else if is_accent or unicode.is_letter(char) {
      run.push_char(char)
    }

    if not is_accent { previous = char }
  }

  runs.filter(run => not run.is_empty()).map(run => Run(run))
}

fn is_apostrophe(char: Char) -> Bool { char is '\'' | '’' }

// Only a whole word is a numeral, so the V of "V2" isn't one.
fn runs_of(name: Str) -> List<Run> {
  composed = unicode.nfc(name)
  phrases = unicode.split_where(composed, char => {
    char.is_space() or (unicode.is_punctuation_or_symbol(char) and not is_apostrophe(char))
  })

  var runs = List<Run>()
  for phrase in phrases {
    words = unicode.split_where(phrase, is_apostrophe)
    for at, word in words {
      if roman_value(word) is some(value) {
        runs.push(Run { text: "{value}", spelling: word })
      } else {
        is_elided = words.get(at + 1) is some(next) and not next.is_empty()
        runs.append(split_word(word).map(run => Run { ..run, is_elided }))
      }
    }
  }

  runs
}

pub fn fragments_of(name: Str) -> List<Fragment> {
  runs = runs_of(name)
  var found = List<Fragment>(), letters = Map<Size, Letter>(), at = 0
  while at < runs.size {
    if runs[at..] is [a, b, c, ..]
        and (date_fragments(a, b, c) else date_fragments(c, b, a)) is some(date) {
      found.append(date)
      at += 3
      continue
    }

    run = runs[at]
    at += 1
    text = run.text
    if not text[0].is_digit() {
      if letter_of(run.spelling, run.is_elided) is some(letter) { letters[found.size] = letter }
      found.push(word_fragment(run.spelling))
    } else if text.size == 8
        and date_fragments(Run(text[..4]), Run(text[4..6]), Run(text[6..])) is some(date) {
      found.append(date)
    } else {
      found.push(number_fragment(run))
    }
  }

  mark_sides(edit found, letters)
  found
}

pub fn title_of(folder: Str, stem: Str) -> Title {
  own = fragments_of(stem)
  if has_word(own) { return Title { own } }
  (whole, last) = folder.cut_last('/')
  of_folder = fragments_of(last else whole)
  borrowed = of_folder.filter(fragment => {
    not (fragment.sort.tells_apart and own.any(mine => mine.sort == fragment.sort))
  })

  Title { own, borrowed, folder: of_folder }
}
