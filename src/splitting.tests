import ./fragments { keys_of }

fn split(name: Str) -> Text { keys_of(fragments_of(name)) }

test "case, separators and leading zeros don't count" {
  expect split(each("Kela_tape-007", "KELA TAPE 7", "KelaTape07", "(kela).tape ٧")) == "kela tape 7"
  expect split("000") == "0"
  expect split("- _") == ""
}

test "French and Bambara spellings meet" {
  expect split(each("Soundiata", "Soundjata", "SUNJATA")) == "sunjata"
  expect split(each("Kouyaté", "Kouyate\u{301}", "Kuyatɛ", "KUYATƐ", "Kuyatɛ\u{300}")) == "kuyate"
  expect split("Fasséké") == split("Faseke")
  expect split("ߛߎ߲߬ߖߘߊ ߂").words().count() == 2
}

test "a Roman numeral that stands alone is a number" {
  expect split(each("Duga XIV", "duga_xiv", "Duga (xIv)", "Duga\u{a0}Xiv.", "Duga—XIV"))
    == "duga 14"
  expect split("i ni ce") == "1 ni ce"
  expect fragments_of("xIv") == [Fragment { sort: :number, key: "14", spelling: "xIv" }]
  expect fragments_of("12.XI.1998")[1] == Fragment { sort: :day, key: "11-12", spelling: "XI-12" }
}

test "other letters aren't a numeral" {
  name = each(
    "XL",
    "XXXX",
    "IIII",
    "VV",
    "IIX",
    "DugaII",
    "V2",
    "2x",
    "vie",
    "i\u{300}",
    "v\u{10fee9}lo",
  )
  expect not fragments_of(name)
    .any(fragment => fragment.sort is :number and fragment.spelling != "2")
}

test "a date is the same in any order" {
  expect split(each("1998-03-12", "12.03.1998", "19980312")) == "1998 03-12"
  expect split("1998-13-12") == "1998 13 12"
}
