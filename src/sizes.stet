// Finds the file sizes that a line of text mentions, in English or in French.
import unicode

// `near` allows for programs that round down or up, and not to the nearest.
pub type Agreement = exact | rounded | near

// The sizes in bytes from `low` to `high`, both included.
pub data Band { agreement: Agreement, low: Int, high: Int }

pub fn Band.has(self, bytes: Int) -> Bool { @low <= bytes <= @high }

// "1,234 MB" has several bands, as the comma and the unit can each be read in two ways.
pub data StatedSize { text: Text, bands: List<Band> }

// The number `digits / scale`.
data Amount { digits: Int, scale: Int }

// Returns what a unit may stand for, in bytes. Some units are also words ("ko" is everywhere in
// Bambara) or a tape's side, so they count only where a size is expected.
fn unit_sizes(unit: Str, is_expected: Bool) -> List<Int> {
  word = unit.lower_ascii()
  if not is_expected and (word.size == 1 or unit is "ko" | "mo" | "go") { return [] }
  match word {
    "b" | "o" | "byte" | "bytes" | "octet" | "octets" => [1]
    "k" | "kb" | "ko" | "kilobytes" | "kilooctets" => [1_000, 1 << 10]
    "m" | "mb" | "mo" | "megabytes" | "megaoctets" => [1_000_000, 1 << 20]
    "g" | "gb" | "go" | "gigabytes" | "gigaoctets" => [1_000_000_000, 1 << 30]
    "kib" | "kio" => [1 << 10]
    "mib" | "mio" => [1 << 20]
    "gib" | "gio" => [1 << 30]
    else => []
  }
}

// A label such as "Size (KB)" gives the unit of the number after it.
pub fn is_multiple_of_bytes(word: Str) -> Bool {
  word.size > 1 and unit_sizes(word, is_expected: true).any(bytes => bytes > 1)
}

const marks = ascii_set(" .,'")
const digit = ascii_set_where(byte => byte is '0'..='9')
const letter = ascii_set_where(byte => byte is 'a'..='z' | 'A'..='Z')

// Returns the digits of a whole number, which may be in groups of three.
fn ungrouped(number: Str) -> Text? {
  groups = number.split_in(marks)
  if groups.size > 1 and (groups[0].size > 3 or groups[0].starts_with("0")) { return none }
  if groups[1..].any(group => group.size != 3) { none } else { groups.join("") }
}

// A number with too many digits for any file's size has no reading.
fn amounts_of(number: Str) -> List<Amount> {
  var found = List<Amount>()
  if ungrouped(number)?.to_int() is some(digits) { found.push(Amount { digits, scale: 1 }) }
  if number.bytes.find_last_where(byte => byte is '.' | ',') is some(point)
      and not number[..point].has(number[point])
      and ungrouped(number[..point]) is some(whole)
      and "{whole}{number[point + 1..]}".to_int() is some(digits)
      and Int(10).checked_pow(number.size - point - 1) is some(scale) {
    found.push(Amount { digits, scale })
  }

  found
}

// Returns the size in bytes that's `halves` half steps of the last digit away from the amount.
fn bytes_at(amount: Amount, unit: Int, halves: Int) -> Int? {
  Int.of((2 * i128(amount.digits) + halves) * unit / (2 * i128(amount.scale)))
}

fn bands_of(amount: Amount, unit: Int) -> List<Band>? {
  if unit == 1 {
    if amount.scale != 1 { return none }
    return [Band { agreement: :exact, low: amount.digits, high: amount.digits }]
  }

  above = try bytes_at(amount, unit, 2)
  [
    Band {
      agreement: :rounded,
      low: try bytes_at(amount, unit, -1),
      high: try bytes_at(amount, unit, 1),
    },
    Band { agreement: :near, low: (try bytes_at(amount, unit, -2)) + 1, high: above - 1 },
  ]
}

// Returns where the number that starts at `start` ends. A space joins only a group of three digits.
fn number_end(line: [u8], start: Size) -> Size {
  var end = line.skip(start, digit)
  while line.get(end) is some(mark) and marks.has(mark) {
    next = line.skip(end + 1, digit)
    digits = next - end - 1
    if digits == 0 or (mark is ' ' | '\'' and digits != 3) { break }
    end = next
  }

  end
}

// Word processors have their own spaces and apostrophe for the gaps in a number.
const plain_forms = [
  ("\u{a0}", " "),
  ("\u{2007}", " "),
  ("\u{2009}", " "),
  ("\u{202f}", " "),
  ("’", "'"),
  ("éga", "ega"),
]

fn plainly_written(take line: Text) -> Text {
  if line.is_ascii() { return line }
  for (from, to) in plain_forms { line = line.replace(from, to) }
  line
}

// Returns where a time ends, with any fraction, if this colon is between digits and just two more.
fn time_end(line: [u8], colon: Size) -> Size? {
  end = line.skip(colon + 1, digit)
  if colon == 0 or not line[colon - 1].is_digit() or end != colon + 3 { return none }
  if line[end..] is ['.' | ',', '0'..='9', ..] { line.skip(end + 1, digit) } else { end }
}

pub fn is_colon_of_time(line: Str, at: Size) -> Bool {
  line[at] == ':' and time_end(line, at) is not none
}

// Turns "45:30 480 MB" into "????? 480 MB".
pub fn without_times(line: Str) -> Text {
  if not line.has(':') { return line }
  var masked = copy line.bytes
  for colon, byte in line.bytes {
    if byte != ':' { continue }
    end = time_end(line, colon) else continue
    for at in line[..colon].trim_end_chars(digit).size..end { masked[at] = '?' }
  }

  masked.into_text() else panic("a time is ASCII")
}

fn starts_with_letter(text: Str) -> Bool {
  (char, _) = text.bytes.decode_char(0) else return false
  unicode.is_letter(char) or unicode.category(char).label.starts_with("M")
}

// The lines of an epic are numbered, and many begin with "Ko" in Bambara or "Go" in English.
fn is_verse(line: Str) -> Bool {
  line.words().list() is [number, "Ko" | "Go", next, ..]
    and number.bytes.all(byte => byte.is_digit())
    and starts_with_letter(next)
}

// `is_labeled` says that the text follows a label such as "Size:", where a bare number is in bytes.
pub fn sizes_in(text: Str, is_labeled: Bool) -> List<StatedSize> {
  line = plainly_written(without_times(text))
  var found = List<StatedSize>(), at = 0
  while line.bytes[at..].find_in(digit) is some(offset) {
    start = at + offset
    at = line.bytes.skip(start, digit)
    if start > 0 and line[start - 1].is_letter() { continue }

    at = number_end(line, start)
    number = line[start..at]
    unit_start = line.bytes.skip(at, " ")
    unit_end = line.bytes.skip(unit_start, letter)
    is_rate = line.bytes[unit_end..].starts_with("/s")
    units: List<Int> = if is_labeled and number == line.trim() and number.size > 3 {
      [1]
    } else {
      unit_sizes(line[unit_start..unit_end], is_labeled)
    }

    if is_rate or units.is_empty() or starts_with_letter(line[unit_end..]) { continue }
    if not is_labeled and line[..start].is_blank() and is_verse(line) { continue }
    bands =
      amounts_of(number).flat_map(amount => units.flat_map(unit => bands_of(amount, unit) else []))
    if not bands.is_empty() {
      found.push(StatedSize { text: line[start..unit_end].trim(), bands })
    }
  }

  found
}

// "12,4 Mo (13 004 512 octets)" is one size, and a file of about 12,4 Mo doesn't have it.
pub fn without_restatements(take sizes: List<StatedSize>) -> List<StatedSize> {
  exact =
    sizes.filter_map(size => size.bands.first_where(band => band.agreement is :exact)?.low).sorted()
  sizes.retain(size => not size.bands.any(band => {
    band.agreement is not :exact
      and exact.get(exact.partition_point(bytes => bytes < band.low)) is some(bytes)
      and band.has(bytes)
  }))

  sizes
}
