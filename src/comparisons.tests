import ./fragments { keys_of }
import ./splitting { fragments_of, title_of }

fn compared(before: Str, after: Str, folder: Str = "") -> Comparison {
  compare(fragments_of(before), title_of(folder, after))
}

test "words may move, and numbers may not" {
  expect compared("sunjata 2 1998", "1998 - 2 Sunjata").missing.is_empty()
  expect compared("tape 1 side 2", "tape 2 side 1").conflict() == :number
  expect compared("1 kela 2", "kela 1 2").missing.is_empty()
  expect compared("face A", "face B").conflict() == :side
  expect compared("sunjata 2", "sunjata 1998").conflict() is none
}

test "an a before a word may be à or a side" {
  expect compared("Duga à Kéla", "duga a kela").missing.is_empty()
  expect compared("Duga A", "Duga A (Kela)").missing.is_empty()
  expect compared("Duga A Kela", "Duga B Kela").conflict() == :side
  expect compared("Duga A", "Duga A et B").conflict() is none
}

test "C and D are sides only alone after face or side" {
  expect compared(each("face C", "SIDE_c", "FaceC", "face 'C'"), each("face D", "side A"))
      .conflict()
    == :side
  expect compared(each("Duga C", "face d'or", "face D’or", "face E", "face ç", "face CD"), "face B")
      .conflict()
    is none
}

test "a lone C may be side C, unless its name has a side" {
  expect compared("Duga C", "Duga face C").missing.is_empty()
  expect compared("Duga face C", "Duga C").extra.is_empty()
  expect compared("Duga C face D", "Duga face C").conflict() == :side
  expect keys_of(compared("Duga face D", "Duga d'or face 2").missing) == "d"
}

test "a side C that both have doesn't hide that tape A isn't tape B" {
  expect compared("Tape A Duga face C", "Tape B Duga face C").conflict() == :side
  expect compared("Tape B Duga face C", "Tape A Duga face C").conflict() == :side
}

test "a bare name borrows from its folder, but not against its own number" {
  expect compared("sunjata 3", "03", "kela/Sunjata").missing.is_empty()
  expect compared("cassette 12 face a", "Face A", "Cassette 12").missing.is_empty()
  expect compared("track 2", "track 5", "disk 2").conflict() == :number
  expect keys_of(compared("sunjata", "janjon", "Sunjata").missing) == "sunjata"
}

test "any name matches itself" (name: Text) {
  expect compared(name, name) == Comparison { shared: fragments_of(name), missing: [], extra: [] }
}
