// The parts of a name that survive a renaming. splitting.stet finds them, and comparisons.stet
// holds one name against another.

// Two names that disagree on a fragment that `tells_apart` are for different recordings.
pub table Sort | tells_apart: Bool | title: Str {
  word         | false             | "word"
  filler       | false             | "word"
  side         | true              | "side"
  number       | true              | "number"
  year         | true              | "year"
  day          | true              | "date"
}

// How far a fragment is a side of a tape, which sides.stet decides.
pub table Siding | is_side: Bool | reads_as_side: Bool | reads_otherwise: Bool {
  certain        | true          | true                | false  // "Duga B", "Duga face C"
  likely         | true          | true                | true  // "Duga A Kela"
  possible       | false         | true                | true  // "Duga C"
  overruled      | false         | false               | true  // the "a" of "Duga a Kela face B"
  no             | false         | false               | true  // "à", and all that isn't a lone letter
}

// Whether two fragments with one key can be read in the same way. The word "à" isn't side A.
pub fn Siding.agrees_with(self, other: Siding) -> Bool {
  (@reads_as_side and other.reads_as_side) or (@reads_otherwise and other.reads_otherwise)
}

// `spelling` is for the report.
pub data Fragment { sort: Sort, key: Text, spelling: Text, siding: Siding = :no }

pub fn keys_of(fragments: [Fragment]) -> Text { fragments.map(fragment => fragment.key).join(" ") }

pub fn has_word(fragments: [Fragment]) -> Bool { fragments.any(fragment => fragment.sort is :word) }

// A name such as "03" or "Side A" says little without its folder's, so it borrows from that.
// `folder` then has all of that folder's name, even the numbers that aren't borrowed.
pub data Title { own: List<Fragment>, borrowed: List<Fragment> = [], folder: List<Fragment> = [] }

pub spec fn Title.has(self, fragment: Fragment) -> Bool {
  any mine in @own + @borrowed { mine.key == fragment.key }
}
