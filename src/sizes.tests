fn texts(line: Str, is_labeled: Bool = false) -> List<Text> {
  sizes_in(line, is_labeled).map(size => size.text)
}

fn agreement(line: Str, bytes: Int, is_labeled: Bool = false) -> Agreement? {
  fitting = sizes_in(line, is_labeled).flat_map(size => size.bands).filter(band => band.has(bytes))
  fitting.min_by(band => Int(band.agreement))?.agreement
}

test "an exact size can be grouped in any country's way" {
  line = each(
    "13004512 bytes",
    "(13,004,512 bytes)",
    "13.004.512 octets",
    "12,4 Mo (13\u{a0}004\u{202f}512 octets)",
    "tape 3, 13 004 512 octets",
  )
  expect agreement(line, 13_004_512) == :exact
  expect agreement(line, 13_004_513) != :exact
}

test "a rounded size may be decimal or binary, unless it says" {
  expect agreement(
    each("12.4 MB", "12,4Mo", "12,4 mégaoctets"),
    each(12_350_000, 12_449_999, 13_004_512),
  ) == :rounded
  expect agreement("12.4 MB", each(12_300_001, 12_499_999)) == :near
  expect agreement("12.4 MB", each(12_300_000, 12_500_000)) is none
  expect agreement("12.4 MiB", 12_400_000) is none
  expect agreement("1,234 KB", each(1_234, 1_234_000, 1_234 * 1024)) == :rounded
  expect agreement("1,234.5 KB", 1_234_500) == :rounded
}

test "words, sides and rates aren't sizes" {
  expect texts(
    each("a ye 3 ko", "cassette 12 B", "128 kb/s", "128 kbps", "mp3 MB", "1.5 bytes", "1998")
  ).is_empty()
  expect texts("00:00:01,500 --> 00:00:04,000").is_empty()
  expect texts("9999999999999999999999 bytes, 9000000000000000000 GB").is_empty()
}

test "after a label, less is needed" {
  expect agreement(" 13004512 ", 13_004_512, is_labeled: true) == :exact
  expect texts("12M or 300 ko", is_labeled: true) == ["12M", "300 ko"]
  expect texts("12", is_labeled: true).is_empty()
}

test "a size that was written down from a file fits that file" (bytes: u32) {
  expect agreement("size {Int(bytes).with_commas()} bytes.", bytes) == :exact
  expect agreement("{(F64(bytes) / 1048576.0).to_fixed(each(0, 1, 2, 3))} MB", bytes) == :rounded
  expect agreement("{Int(bytes).ceil_div(1024).with_commas()} KB", bytes) is not none
}

table Piece | text: Str {
  one       | "1"
  zeros     | "000"
  long      | "999999999"
  space     | " "
  point     | "."
  comma     | ","
  accent    | "é"
  unit      | "GB"
}

test "no line upsets the reader" (pieces: List<Piece>, is_labeled: Bool) {
  line = pieces.map(piece => piece.text).join("")
  expect texts(line, is_labeled).all(text => line.contains(text))
}
