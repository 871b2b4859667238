// A reason for or against a match, and what it weighs.
import ./verdicts { Pair }

pub type Points = Int where -100 <= it <= 100

// `cites` is another pair that the reason rests on, which may only be a first round's proposal.
pub data Evidence { points: Points, text: Text, cites: Pair? = none }

pub spec fn sum_of(evidence: [Evidence]) -> Int { evidence.sum(item => item.points) }

pub fn total(evidence: [Evidence]) -> i32 {
  claim result == sum_of(evidence)

  i32(evidence.sum(item => item.points))
}

// A clue that more recordings than this have in common doesn't point to any of them.
pub const crowd = 50

// How many recordings a clue is true of. The fewer, the more it's worth. A rare exact size clearly
// beats the best of names, since a renumbering can hand a name on to another recording.
pub table Rarity | first_word: Points | next_word: Points | whole_name: Points | exact_size: Points
    | rounded_size: Points {
  rare       | 35 | 10 | 0   | 100 | 30
  uncommon   | 25 | 8  | 0   | 60  | 20
  common     | 15 | 5  | -10 | 30  | 14
  everywhere | 5  | 2  | -20 | 10  | 10
}

pub fn rarity_of(recordings: Int) -> Rarity {
  if recordings <= 2 { return :rare }
  if recordings <= 8 { return :uncommon }
  if recordings <= crowd { :common } else { :everywhere }
}
