// The parts of a name that survive a renaming. splitting.stet finds them, and comparisons.stet
// holds one name against another.

// Two names that disagree on a fragment that `tells_apart` are for different recordings.
pub table Sort | tells_apart: Bool | title: Str {
  word         | false             | "word"
  filler       | false             | "word"
  side         | true              | "side"
  number       | true              | "number"
  year         | true              | "year"
  day          | true              | "date"
}

// `spelling` is for the report. A side that `may_be_word` is the "a" of "Duga a Kela", and a
// filler that `may_be_side` is the "C" of "Duga C".
pub data Fragment {
  sort: Sort,
  key: Text,
  spelling: Text,
  may_be_word: Bool = false,
  may_be_side: Bool = false,
}

pub fn Fragment.is_surely_side(self) -> Bool { @sort is :side and not @may_be_word }

pub fn keys_of(fragments: [Fragment]) -> Text { fragments.map(fragment => fragment.key).join(" ") }

pub fn has_word(fragments: [Fragment]) -> Bool { fragments.any(fragment => fragment.sort is :word) }

// A name such as "03" or "Side A" says little without its folder's, so it borrows from that.
// `folder` then has all of that folder's name, even the numbers that aren't borrowed.
pub data Title { own: List<Fragment>, borrowed: List<Fragment> = [], folder: List<Fragment> = [] }

pub spec fn Title.has(self, fragment: Fragment) -> Bool {
  any mine in @own + @borrowed { mine.key == fragment.key }
}
