// Decides which lone letters in a name are the sides of a tape. The others stay fillers.
import ./fragments { Fragment, Siding }

pub type Letter = a | b | c_or_d

// Returns none for letters that are never a side, such as "à" or the elided "d" of "face d'or".
pub fn letter_of(spelling: Str, is_elided: Bool) -> Letter? {
  match spelling {
    "a" | "A" => :a
    "b" | "B" => :b
    "c" | "C" | "d" | "D" if not is_elided => :c_or_d
    else => none
  }
}

// A letter is `labeled` if it follows "face" or "side". Fillers may come between it and a word.
type Setting = labeled | before_word | elsewhere

// The whole rule. An "a" before a word may be French or Bambara, and a "c" or a "d" may be
// anything.
table siding_of(letter: Letter, setting: Setting, has_certain_side: Bool) -> Siding {
  _       | :labeled     | _     => :certain
  :b      | _            | _     => :certain
  :a      | :elsewhere   | _     => :certain
  :a      | :before_word | false => :likely
  :a      | :before_word | true  => :overruled
  :c_or_d | _            | false => :possible
  :c_or_d | _            | true  => :no
}

// A letter, and its position among the name's fragments.
data Candidate { at: Size, letter: Letter, setting: Setting }

// How it would be read, whatever other sides the name has.
fn Candidate.siding_alone(self) -> Siding { siding_of(@letter, @setting, has_certain_side: false) }

fn candidates_in(name: [Fragment], letters: Map<Size, Letter>) -> List<Candidate> {
  var found = List<Candidate>(), is_before_word = false
  for at, fragment in reverse name {
    if fragment.sort is not :filler { is_before_word = fragment.sort is :word }
    letter = letters.get(at) else continue
    setting: Setting = if at > 0 and name[at - 1].key is "face" | "side" {
      :labeled
    } else if is_before_word {
      :before_word
    } else {
      :elsewhere
    }

    candidate = Candidate { at, letter, setting }
    if candidate.siding_alone().is_side { is_before_word = false }
    found.push(candidate)
  }

  found
}

// `letters` has each of the name's Letters by its position. They come in as fillers.
pub fn mark_sides(edit name: List<Fragment>, letters: Map<Size, Letter>) {
  candidates = candidates_in(name, letters)
  has_certain_side = candidates.any(one => one.siding_alone() is :certain)
  for one in candidates {
    edit fragment = name[one.at]
    fragment.siding = siding_of(one.letter, one.setting, has_certain_side)
    if fragment.siding.is_side { fragment.sort = :side }
  }
}

// Whether the names differ in a tape's letter, given what they share and what only each has. A side
// C or D overrules the A of "Tape A Duga face C", but that still isn't "Tape B Duga face C".
pub fn are_other_tapes(shared: [Fragment], one: [Fragment], another: [Fragment]) -> Bool {
  shared.any(fragment => fragment.key is "c" | "d" and fragment.sort is :side)
    and (is_overruled_against(one, another) or is_overruled_against(another, one))
}

fn is_overruled_against(one: [Fragment], another: [Fragment]) -> Bool {
  one.any(fragment => fragment.siding is :overruled)
    and another.any(fragment => fragment.sort is :side)
}
