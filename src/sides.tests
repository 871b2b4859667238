import ./comparisons { compared }
import ./fragments { keys_of }
import ./splitting { fragments_of }

// The sidings of the name's lone letters.
fn sidings_in(name: Str) -> List<Siding> {
  fragments_of(name).filter(one => one.key is "a" | "b" | "c" | "d").map(one => one.siding)
}

test sidings_in {
  "Duga B Kela"           => [:certain]
  "Duga A 1998"           => [:certain]
  "Face A Duga"           => [:certain]
  "Duga side d"           => [:certain]
  "Duga A de Kela"        => [:likely]
  "Duga A A Kela"         => [:certain, :overruled]
  "Duga A C Kela"         => [:likely, :possible]
  "Duga A face C Kela"    => [:certain, :certain]
  "Duga a Kela face B"    => [:overruled, :certain]
  "Duga C face D"         => [:no, :certain]
  "Duga à Kéla face d'or" => [:no, :no]
}

test "an a before a word may be à or a side" {
  expect compared("Duga à Kéla", "duga a kela").missing.is_empty()
  expect compared("Duga A", "Duga A (Kela)").missing.is_empty()
  expect compared("Duga A Kela", "Duga B Kela").conflict() == :side
  expect compared("Duga A", "Duga A et B").conflict() is none
}

test "C and D are sides only alone after face or side" {
  expect compared(each("face C", "SIDE_c", "FaceC", "face 'C'"), each("face D", "side A"))
      .conflict()
    == :side
  expect compared(each("Duga C", "face d'or", "face D’or", "face E", "face ç", "face CD"), "face B")
      .conflict()
    is none
}

test "a lone C may be side C, unless its name has a side" {
  expect compared("Duga C", "Duga face C").missing.is_empty()
  expect compared("Duga face C", "Duga C").extra.is_empty()
  expect compared("Duga C face D", "Duga face C").conflict() == :side
  expect keys_of(compared("Duga face D", "Duga d'or face 2").missing) == "d"
}

test "a side C that both have doesn't hide that tape A isn't tape B" {
  expect compared("Tape A Duga face C", "Tape B Duga face C").conflict() == :side
  expect compared("Tape B Duga face C", "Tape A Duga face C").conflict() == :side
}
