fn sizes_of(bytes: [u8]) -> List<Text> { clues_in(bytes).sizes.map(size => size.text) }

test "sizes are found in prose and after labels" {
  text =
    "Copied in Kita (3.5 MB).\r\nTaille du fichier\u{a0}: 12 mo\rsize_bytes = 70000\nYear: 1998"
  expect sizes_of(text) == ["3.5 MB", "12 mo", "70000"]
}

test "notes may be in UTF-8, UTF-16 or Latin-1" {
  units = "\u{feff}Taille: 12 mo".to_utf16()
  expect sizes_of("\u{feff}Taille: 12 mo") == ["12 mo"]
  expect sizes_of(units.flat_map(unit => copy unit.le_bytes()[..])) == ["12 mo"]
  expect sizes_of(units.flat_map(unit => copy unit.be_bytes()[..])) == ["12 mo"]
  expect sizes_of(concat(["K", [0xe9], "la, 12", [0xa0], "Mo"])) == ["12 Mo"]
}

test "any bytes can be read" (bytes: List<u8>) {
  _ = clues_in(concat([each("", "Size: 1"), bytes]))
  _ = clues_in(concat([[0xff, 0xfe], bytes]))
}
