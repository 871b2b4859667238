import system

fn sizes_of(bytes: [u8]) -> List<Text> { clues_in(bytes).sizes.map(size => size.text) }

test "sizes are found in prose and after labels" {
  text =
    "Copied in Kita (3.5 MB).\r\nTaille du fichier\u{a0}: 12 mo\rsize_bytes = 70000\nYear: 1998"
  expect sizes_of(text) == ["3.5 MB", "12 mo", "70000"]
}

test "a rounded size is kept unless an exact one says the same" {
  expect sizes_of("WAV: 124 MB (130 045 120 bytes)\nMP3: 12 MB") == ["130 045 120 bytes", "12 MB"]
}

test "a surname or the first word of a verse isn't a unit" {
  text = each("Kela, 1998 Koïta chante", "12 Ko Sunjata ka wuli", "15 Go and tell Sumanguru")
  expect sizes_of(text).is_empty()
}

test "a size isn't cut off at a thin space, or from the unit in its label" {
  expect sizes_of("13\u{2009}004\u{2009}512 octets") == ["13 004 512 octets"]
  expect sizes_of("Taille (Ko) : 12700") == ["12700 ko"]
}

test "notes may be in UTF-8, UTF-16 or Latin-1" {
  units = "\u{feff}Taille: 12 mo".to_utf16()
  expect sizes_of("\u{feff}Taille: 12 mo") == ["12 mo"]
  expect sizes_of(units.flat_map(unit => copy unit.le_bytes()[..])) == ["12 mo"]
  expect sizes_of(units.flat_map(unit => copy unit.be_bytes()[..])) == ["12 mo"]
  expect sizes_of(concat(["K", [0xe9], "la, 12", [0xa0], "Mo"])) == ["12 Mo"]
}

test "any bytes can be read" (bytes: List<u8>) {
  _ = clues_in(concat([each("", "Size: 1"), bytes]))
  _ = clues_in(concat([[0xff, 0xfe], bytes]))
}

test "a recording's name needs a label" {
  expect clues_in(`Original file: E:\Kela\Duga 1.2.WAV (12 MB)`).recording_name == "Duga 1.2"
  expect clues_in("media = \"duga.mp3\"").recording_name == "duga"
  expect clues_in(each("See also: duga.mp3", "File: duga.mp3x", "Source: Kela.")).recording_name
    is none
}

const words_for_others = """
  previous next other others related précédent précédente précédents précédentes precedent
  precedente precedents precedentes pre\u{301}ce\u{301}dent suivant suivante suivants suivantes
  autre autres
  """

// # stands for one of those words.
const labels_for_others = [
  "# recording",
  "Fichier #\u{a0}",
  "Enregistrement #\u{202f}",
  "- **#_file**",
  "Audio (#)",
  "Source [#]",
  "L'# fichier",
  "L’# fichier",
  "#/last recording",
  "# media URL",
]

test "a line about another recording never changes which name the notes give" {
  (own, name) = each(
    ("", none),
    ("File: Duga 2.mp3", some("Duga 2")),
    ("Source: Kela\nOriginal file: Duga 2.mp3\nFile: Kaira.mp3", some("Duga 2")),
    ("Mother's recording: Duga 2.mp3", some("Duga 2")),
    ("File: The other Duga.mp3 (next to the first)", some("The other Duga")),
  )
  for word in words_for_others.words() {
    for label in labels_for_others {
      line = "{label.replace("#", word)}: Duga 1.mp3"
      for text in ["{line}\n{own}", "{unicode.upper(line)}\n{own}", "{own}\n{line}"] {
        expect clues_in(text).recording_name == name.map(stem => "{stem}")
      }
    }
  }
}

test "the %20 before a word of a media URL isn't a size" {
  expect sizes_of(`<MEDIA_DESCRIPTOR MEDIA_URL="file:///Kela/Sunjata%20Ko.wav"/>`).is_empty()
}

const media_lines = [
  `<MEDIA_DESCRIPTOR MEDIA_URL="file:///C:/Old%20tapes/#" MIME_TYPE="audio/x-wav"/>`,
  `<HEADER MEDIA_FILE=""><MEDIA_DESCRIPTOR MEDIA_URL="file:///#"/>`,
  `    MEDIA_URL="#"`,
  `    RELATIVE_MEDIA_URL='./#'/>`,
  "Media URL: file:///#",
]

// Any bytes may be in a name, even a % or a quote, and they needn't be UTF-8. A dot is left out, as
// the name ends at its first extension.
test "a name reads back from a media URL, however it's escaped" (bytes: List<u8>) {
  start = each("", "Duga Ségou", `50%25 "a\b"`)
  whole = concat([start, bytes.filter(byte => byte != '.'), ".wav"])
  escaped = whole.map(byte => "%{Int(byte).hex(2)}").join("")
  for line in media_lines {
    for url in [whole.percent_encode(), escaped, escaped.upper_ascii()] {
      expect clues_in(line.replace("#", url)).recording_name
        == system.decode_file_name(whole).trim_suffix(".wav")
    }
  }
}

test "any other % stays, as does a +" {
  name = each("100%", "5% Duga", "Duga%2", "%zz%", "Duga+Kela")
  for line in media_lines {
    expect clues_in(line.replace("#", "{name}.wav")).recording_name == name
  }
}

test "nothing is decoded outside a media URL" {
  line = each("File: #", "File: file:///C:/#", "Media: #", `<HEADER MEDIA_FILE="#">`)
  expect clues_in(line.replace("#", "Duga%202.wav")).recording_name == "Duga%202"
}

test "no escape in a media URL is read as a size" {
  name = "Sunjata{each("%20", "%28", "%2D")}{each("Ko", "Mo", "Go%20on", "MB", "bytes")}.wav"
  for line in media_lines { expect sizes_of(line.replace("#", name)).is_empty() }
  expect sizes_of("MIME_TYPE=\"audio/x-wav\" RELATIVE_MEDIA_URL=\"./{name}\"/>").is_empty()
}

test "a line states no language unless that's all that it says" {
  value = each(
    "en bambara",
    "fr, bm",
    "fr (a) et bm (b)",
    "fr (a",
    "fr a)",
    "(fr)",
    "bambara-français",
    "fr-",
    "-FR",
    "deu",
    "d",
    "42",
    "é",
    ".",
    "",
  )
  expect clues_in("Langue : {value}").language is none
}

test "a transcript's own language outranks its recording's, in any order and any markup" {
  own = each("Language", "Langue", "Langue de la traduction", "Target language")
  for other in ["Original language", "Langue originale", "Source language", "Langue de l'audio"] {
    for form in ["@: #", "- @ : #", "**@:** #", "**@** : #", "__@:__ #", "*@ :* #"] {
      french = form.replace("@", own).replace("#", "français")
      bambara = form.replace("@", other).replace("#", "bambara")
      expect clues_in("{french}\n{bambara}").language == "fr"
      expect clues_in("{bambara}\n{french}").language == "fr"
      expect clues_in(bambara).language == "bm"
    }
  }
}

test "a line may state a language whose code is a numeral" {
  code = each("ii", "iv", "vi", "ix", "xi", "xv", "xx")
  expect clues_in("Language: {code}").language == code
}

test "any text can follow a language's label" (value: Text) {
  _ = clues_in("Language: {value}{each("", ")", "-FR.")}")
}

test "the opening is the first line of prose" {
  text = "WEBVTT\nLanguage: bm\n\n1\n00:00:01.000 --> 00:00:04.000\n Sunjata bangera Nyani\nA ba"
  expect clues_in(text) == Clues { language: "bm", opening: "Sunjata bangera Nyani" }
}

test "however a file's size is written down, every size that's read fits the file" (bytes: u32) {
  grouped = Int(bytes).with_commas()
  kilobytes = Int(bytes).ceil_div(1024).with_commas()
  for gap in ["", ",", ".", "'", "’", " ", "\u{a0}", "\u{2007}", "\u{2009}", "\u{202f}"] {
    for form in [
      "{grouped} octets",
      "{kilobytes} Ko",
      "{kilobytes} Ko (copie)",
      "Copie de {kilobytes} Ko environ",
      "Taille : {kilobytes} ko environ",
      "Taille en Ko : {kilobytes}",
      "size_kb = {kilobytes}",
      "Size (KiB): {kilobytes}",
      "Size (KB): {grouped} bytes",
    ] {
      [size] = clues_in(form.replace(",", gap)).sizes else panic("{form} hasn't one size")
      expect size.bands.any(band => band.has(bytes))
    }
  }
}

test "a number before a word of the prose is no size" (number: u16) {
  for start in ["Ko", "Mo", "Go", "MB", "octet"] {
    for rest in ["ïta", "ŋo", "ɲuman", "ût", "\u{300}ro", "ne"] {
      expect sizes_of("Kela {number} {start}{rest}").is_empty()
    }
  }

  expect sizes_of("{each("", "  ")}{number} {each("Ko", "Go")} {each("Sunjata", "ɲama", "i")}")
    .is_empty()
}

type TwoDigits = Int where 0 <= it <= 99
data Time { first: u16, second: TwoDigits, more: List<TwoDigits>, fraction: (u16, Bool)? }

fn Time.written(self) -> Text {
  groups = ([@second] + @more).map(group => ":{group.zero_pad(2)}").join("")
  (digits, has_comma) = @fraction else return "{@first}{groups}"
  "{@first}{groups}{if has_comma { "," } else { "." }}{digits}"
}

// # stands for a time, whose colon may look like the end of a label.
const before_times = [
  "#",
  "[#",
  "Stereo WAV #",
  "1998-03-12T#",
  "# --> #",
  "#,#",
  "Size: #",
  "Durée et taille #",
  "Size (KB) #",
  "Media URL: #",
]

test "no time is a size or part of one, and a size after it is still read" (time: Time) {
  for form in before_times {
    start = form.replace("#", time.written())
    for rest in ["", " Ko Sunjata bɔra", " Go", "MB", " mo", " octets", "\u{a0}Ko"] {
      expect sizes_of("{start}{rest}").is_empty()
    }

    for size in ["480 MB", "12,4 Mo", "113 004 512 octets"] {
      for gap in [" ", "\u{a0}", ", "] { expect sizes_of("{start}{gap}{size}") == [size] }
    }
  }
}

test "a time hides no size that comes before it" (time: Time) {
  for label in ["", "Size: ", "Size ", "Taille "] {
    for size in ["480 MB", "12,4 Mo", "113 004 512 octets"] {
      expect sizes_of("{label}{size} {time.written()}") == [size]
    }
  }
}

test "a size's label outranks a URL, and runs on past a time only to another colon" {
  expect sizes_of("Size URL: 5%20MB, or 12 mo") == ["20MB", "12 mo"]
  expect sizes_of("Size at 45:30 (Ko): 480") == ["480 ko"]
  expect sizes_of(each("Size at 45:30 12 mo", "45:30 Size: 12 mo")).is_empty()
}

test "a colon makes a time only between digits and just two more" {
  expect sizes_of(each("Size:12 MB", "Tape 1: 12 MB", "Duga :12 MB")) == ["12 MB"]
  expect sizes_of(each("Tape 1:480 MB", "1:05:480 MB")) == ["480 MB"]
  expect sizes_of("Tape 1:5 MB") == ["5 MB"]
  expect sizes_of("Media URL: Duga%2000%3A12%20Ko.wav").is_empty()
}
