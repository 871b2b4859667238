// The languages that the program knows by a name or a code.
import text_search
import ./words { words_of }

// Each language's codes, of which the first is the one that's used, and its names.
const languages = [
  ("bm bam", "bambara bamana bamanan bamanankan"),
  ("fr fra fre", "french francais"),
  ("en eng", "english anglais"),
  ("ar ara", "arabic arabe"),
  ("man emk mlq", "maninka maninkakan malinke"),
  ("dyu", "dioula jula"),
  ("ff ful", "fulfulde fula peul"),
  ("snk", "soninke"),
  ("kao", "khassonke"),
  ("ses", "songhay songhai"),
  ("taq", "tamasheq"),
  ("nqo", "nko"),
]

const language_names = words_of(languages.map(((_, names)) => names).join(" "))

pub fn language_code(name: Str) -> Text? {
  word = text_search.fold(name)
  (codes, _) = try languages.first_where(row => row.0.words().has(word) or row.1.words().has(word))
  codes.cut(' ').0
}

pub fn is_language_name(word: Str) -> Bool { language_names.has(text_search.fold(word)) }

// What comes between a language and its region, as in "fr-FR" or "bm_ML".
pub const before_region = ascii_set("-_")
