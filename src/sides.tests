import ./comparisons { compared }
import ./fragments { keys_of }
import ./helpers { archive_of, outcome }
import ./splitting { fragments_of }
import ./survey { take_survey }

// The sidings of the name's lone letters.
fn sidings_in(name: Str) -> List<Siding> {
  fragments_of(name).filter(one => one.key is "a" | "b" | "c" | "d").map(one => one.siding)
}

test sidings_in {
  "Duga B Kela"           => [:certain]
  "Duga A 1998"           => [:certain]
  "Face A Duga"           => [:certain]
  "Duga side d"           => [:certain]
  "Duga A de Kela"        => [:likely]
  "Duga A A Kela"         => [:certain, :overruled]
  "Duga A C Kela"         => [:likely, :possible]
  "Duga A face C Kela"    => [:certain, :certain]
  "Duga a Kela face B"    => [:overruled, :certain]
  "Duga C face D"         => [:no, :certain]
  "Duga à Kéla face d'or" => [:no, :no]
}

test "an a before a word may be à or a side" {
  expect compared("Duga à Kéla", "duga a kela").missing.is_empty()
  expect compared("Duga A", "Duga A (Kela)").missing.is_empty()
  expect compared("Duga A Kela", "Duga B Kela").conflict() == :side
  expect compared("Duga A", "Duga A et B").conflict() is none
}

test "C and D are sides only alone after face or side" {
  expect compared(each("face C", "SIDE_c", "FaceC", "face 'C'"), each("face D", "side A"))
      .conflict()
    == :side
  expect compared(each("Duga C", "face d'or", "face D’or", "face E", "face ç", "face CD"), "face B")
      .conflict()
    is none
}

test "a lone C may be side C, unless its name has a side" {
  expect compared("Duga C", "Duga face C").missing.is_empty()
  expect compared("Duga face C", "Duga C").extra.is_empty()
  expect compared("Duga C face D", "Duga face C").conflict() == :side
  expect keys_of(compared("Duga face D", "Duga d'or face 2").missing) == "d"
}

test "a side C that both have doesn't hide that tape A isn't tape B" {
  expect compared("Tape A Duga face C", "Tape B Duga face C").conflict() == :side
  expect compared("Tape B Duga face C", "Tape A Duga face C").conflict() == :side
}

test "the word à isn't side A" {
  expect outcome("duga kela face A.txt\nx/Duga à Kéla face B.mp3") == "duga kela face A.txt is lost"
  expect outcome("Duga à Kéla.txt\nx/duga kela face A.mp3\nx/duga kela face B.mp3")
    == "Duga à Kéla.txt ties x/duga kela face A.mp3 | x/duga kela face B.mp3"
}

const sided_names = [
  "Duga Kela face #",
  "Duga Kela #",
  "Side # - Duga Kela",
  "Duga à Kéla face #",
  "DUGA A KELA FACE #",
  "duga_a_kela_#",
  "Face # - Duga a la radio Kela",
]

test "the other side is never offered, and the same side is, whatever words the names have" {
  for before in sided_names {
    for after in sided_names {
      for (side, other) in [("A", "B"), ("B", "A")] {
        notes = "{before.replace("#", side)}.txt"
        expect outcome("{notes}\nx/{after.replace("#", other)}.mp3") == "{notes} is lost"
        expect outcome("{notes}\nx/{after.replace("#", side)}.mp3")
          == "{notes} -> x/{after.replace("#", side)}.mp3"
      }
    }
  }
}

test "sides C and D fare as A and B do, wherever they follow face or side" {
  labeled =
    sided_names.filter(name => name.lower_ascii().replace("side", "face").contains("face #"))
  for before in labeled {
    for after in labeled {
      listing = "{before}.txt\nx/{after}.mp3\ny/{after.replace("#", "@")}.mp3"
      expected = take_survey(archive_of(listing.replace("#", "B").replace("@", "A"))).verdicts
      for (side, other) in [("C", "D"), ("d", "c"), ("C", "A"), ("B", "D")] {
        files = archive_of(listing.replace("#", side).replace("@", other))
        expect take_survey(files).verdicts == expected
      }
    }
  }
}
