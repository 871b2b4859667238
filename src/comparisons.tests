import ./fragments { keys_of }
import ./splitting { fragments_of, title_of }

pub fn compared(before: Str, after: Str, folder: Str = "") -> Comparison {
  compare(fragments_of(before), title_of(folder, after))
}

test "words may move, and numbers may not" {
  expect compared("sunjata 2 1998", "1998 - 2 Sunjata").missing.is_empty()
  expect compared("tape 1 side 2", "tape 2 side 1").conflict() == :number
  expect compared("1 kela 2", "kela 1 2").missing.is_empty()
  expect compared("face A", "face B").conflict() == :side
  expect compared("sunjata 2", "sunjata 1998").conflict() is none
}

test "a bare name borrows from its folder, but not against its own number" {
  expect compared("sunjata 3", "03", "kela/Sunjata").missing.is_empty()
  expect compared("cassette 12 face a", "Face A", "Cassette 12").missing.is_empty()
  expect compared("track 2", "track 5", "disk 2").conflict() == :number
  expect keys_of(compared("sunjata", "janjon", "Sunjata").missing) == "sunjata"
}

test "any name matches itself" (name: Text) {
  expect compared(name, name) == Comparison { shared: fragments_of(name), missing: [], extra: [] }
}
