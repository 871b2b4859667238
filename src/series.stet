// Weighs a file's position among the numbered files of its folder.
import ./archive { Archive }
import ./catalog { Catalog }
import ./evidence { Evidence, sum_of }
import ./fragments { Fragment, keys_of }
import ./lookups { Lookup }
import ./splitting { fragments_of }
import ./verdicts { Pair }

const guide_points = 20
const rank_points = 18
const named_rank_points = 25

// Any two files would have the same ranks as any other two.
const min_ranked_length = 3

// Files whose names differ only in their last number have one pattern. Those that share theirs with
// no other, such as "1 Duga" and "2 Kaira", are one series with no pattern.
pub data Series { folder: Text, pattern: Text? }

pub data Position { series: Series, number: Int }

// A file's place in its series, counted from 1.
data Rank { place: Int, length: Int }

// Where each file of one sort stands. `patterns` has even those that no other file shares.
data Numbering { positions: List<Position?>, ranks: List<Rank?>, patterns: List<Text?> }

fn last_number_at(name: [Fragment]) -> Size? {
  name.find_last_where(fragment => fragment.sort is :number)
}

fn position_of(folder: Str, name: [Fragment]) -> Position? {
  at = try last_number_at(name)
  pattern = "{keys_of(name[..at])} # {keys_of(name[at + 1..])}"
  Position { series: Series { folder, pattern }, number: try name[at].key.to_int() }
}

// Returns each series' numbers, in rising order.
fn numbers_of(positions: [Position?]) -> Map<Series, List<Int>> {
  var found = Map<Series, List<Int>>()
  for position in positions {
    if position is some(it) { found.get_or_insert(it.series, []).push(it.number) }
  }

  for _, edit numbers in found {
    numbers.sort()
    numbers.dedup()
  }

  found
}

fn Numbering.new(take positions: List<Position?>) -> Numbering {
  patterns = positions.map(position => position?.series.pattern)
  by_pattern = numbers_of(positions)
  for edit position in positions {
    if edit position is some(it) and by_pattern[it.series].size == 1 { it.series.pattern = none }
  }

  by_series = numbers_of(positions)
  ranks = positions.map(position => position.map(it => {
    numbers = by_series[it.series]
    Rank { place: numbers.partition_point(number => number <= it.number), length: numbers.size }
  }))

  Numbering { positions, ranks, patterns }
}

// A pair whose halves are both numbered, and so shows how one series lines up with another.
data Alignment { pair: Pair, from: Int, to: Position }

pub type Lineup {
  companions: Numbering,
  recordings: Numbering,
  at_position: Map<Position, List<Size>>,
  at_rank: Map<Rank, List<Size>>,
  alignments: Map<Series, List<Alignment>>,  // in order of the companions' numbers
}
  claim are_listed(@recordings.ranks, @at_rank)

spec fn are_listed(ranks: [Rank?], at_rank: Map<Rank, List<Size>>) -> Bool {
  (every _, holders in at_rank {
    holders.is_sorted() and every holder in holders { holder < ranks.size }
  })
    and every recording, rank in ranks {
      if rank is some(it) { at_rank.get(it) is some(holders) and holders.has(recording) }
    }
}

fn list_by_rank(ranks: [Rank?]) -> Map<Rank, List<Size>> {
  claim are_listed(ranks, result)

  var at_rank = Map<Rank, List<Size>>()
  for recording, rank in ranks {
    invariant are_listed(ranks[..recording], at_rank)

    if rank is some(it) { at_rank.get_or_insert(it, []).push(recording) }
  }

  at_rank
}

// `sure` mustn't have pairs that rest on names alone, as a renumbering makes all of those wrong.
pub fn Lineup.new(files: Archive, catalog: Catalog, sure: [Pair]) -> Lineup {
  companions = Numbering(
    files.companions.map(
      file => position_of(file.at.folder, fragments_of(file.label.name.untagged))
    )
  )
  recordings = Numbering(
    List.filled_by(
      files.recordings.size,
      at => position_of(files.recordings[at].at.folder, catalog.titles[at].own),
    )
  )

  var at_position = Map<Position, List<Size>>(), alignments = Map<Series, List<Alignment>>()
  for recording, position in recordings.positions {
    if position is some(it) and not files.recordings[recording].is_link {
      at_position.get_or_insert(it, []).push(recording)
    }
  }

  for pair in sure {
    from = companions.positions[pair.companion] else continue
    to = recordings.positions[pair.recording] else continue
    alignments.get_or_insert(from.series, []).push(Alignment { pair, from: from.number, to })
  }

  for _, edit chain in alignments { chain.sort_by(one => one.from) }
  at_rank = list_by_rank(recordings.ranks)
  Lineup { companions, recordings, at_position, at_rank, alignments }
}

// A pair `distance` places before an orphan, and where it leads one to expect the orphan's
// recording.
pub data Guide { pair: Pair, distance: Int, expected: Position, recordings: List<Size> }

// Returns the nearest sure pair on each side of a companion in its series.
pub fn Lineup.guides(self, companion: Size) -> List<Guide> {
  position = @companions.positions[companion] else return []
  chain = @alignments.get(position.series) else return []
  before = chain[..chain.partition_point(one => one.from < position.number)].last_items(1)
  after = chain[chain.partition_point(one => one.from <= position.number)..].first_items(1)
  (before + after).filter_map(known => {
    distance = position.number - known.from
    expected = Position {
      series: known.to.series,
      number: try known.to.number.checked_add(distance),
    }

    // A gap in the series may be a recording that was given a title of its own.
    titled = Position { ..expected, series: Series { ..expected.series, pattern: none } }
    recordings = @at_position.get(expected) else @at_position.get(titled) else List<Size>()
    Guide { pair: known.pair, distance, expected, recordings }
  })
}

// Returns the number that an orphan would have in this recording's series, if a guide says.
pub fn Lineup.expected_number(self, guides: [Guide], recording: Size) -> Int? {
  claim if result is some(number) {
    any guide in guides {
      guide.recordings.has(recording) or guide.expected.number == number
    }
  }

  position = try @recordings.positions[recording]
  if guides.any(guide => guide.recordings.has(recording)) { return position.number }
  guides.first_where(guide => {
    guide.expected.series == position.series and @renumbers(guide, recording)
  })?.expected.number
}

// A renumbering hands a name on only among files of one title. So the orphan has to share its title
// with the guide's companion, and the recording with the guide's recording.
fn Lineup.renumbers(self, guide: Guide, recording: Size) -> Bool {
  @companions.positions[guide.pair.companion]?.series.pattern is not none
    and @recordings.patterns[recording] == @recordings.patterns[guide.pair.recording]
}

// Returns the name with its last number changed.
pub fn renumbered(name: [Fragment], number: Int) -> List<Fragment> {
  var changed = copy name
  if last_number_at(name) is some(at) and name[at].key != "{number}" {
    changed[at] = Fragment {
      sort: :number,
      key: "{number}",
      spelling: "{name[at].spelling}, now {number}",
    }
  }

  changed
}

// Returns a companion's rank, if its series is one that another could line up with.
fn Lineup.telling_rank(self, companion: Size) -> Rank? {
  position = try @companions.positions[companion]
  rank = try @companions.ranks[companion]
  if position.series.pattern is none or rank.length < min_ranked_length { none } else { rank }
}

// The most that its rank adds to a recording.
pub spec fn Lineup.rank_ceiling(self, companion: Size, recording: Size) -> Int {
  if @companions.ranks.get(companion) is some(some(rank))
      and @companions.positions.get(companion) is some(some(position))
      and position.series.pattern is not none
      and rank.length >= min_ranked_length
      and @recordings.ranks.get(recording) is some(some(other))
      and other == rank {
    named_rank_points
  } else {
    0
  }
}

// Returns the recordings that have a companion's rank.
pub fn Lineup.rank_lookup(self, companion: Size) -> Lookup {
  claim result.holders.is_sorted()
  claim every recording: Size {
    @rank_ceiling(companion, recording)
      <= if result.holders.has(recording) { result.points } else { 0 }
  }

  rank = @telling_rank(companion) else return Lookup { holders: [], points: 0 }
  Lookup { holders: @at_rank.get(rank) else [], points: named_rank_points }
}

// With no pair to go by, two series of the same length may still line up.
fn Lineup.weigh_rank(self, companion: Size, recording: Size, shares_word: Bool) -> Evidence? {
  rank = try @telling_rank(companion)
  if @recordings.ranks[recording] != rank { return none }
  Evidence {
    points: if shares_word { named_rank_points } else { rank_points },
    text: "each is in position {rank.place} of a series of {rank.length}",
  }
}

pub fn Lineup.weigh(
  self,
  files: Archive,
  guides: [Guide],
  pair: Pair,
  shares_word: Bool,
) -> List<Evidence> {
  claim (any guide in guides { guide.recordings.has(pair.recording) })
    or sum_of(result) <= @rank_ceiling(pair.companion, pair.recording)

  series = @recordings.positions[pair.recording]?.series
  if not guides.any(
    guide => guide.recordings.has(pair.recording) or guide.expected.series == series
  ) {
    return if @weigh_rank(pair.companion, pair.recording, shares_word) is some(item) {
      [item]
    } else {
      []
    }
  }

  guides.filter(guide => guide.recordings.has(pair.recording)).map(guide => {
    place = "{guide.distance.abs()} {if guide.distance > 0 { "after" } else { "before" }}"
    from = files.companions[guide.pair.companion].at.name
    to = files.recordings[guide.pair.recording].at.name
    Evidence {
      points: guide_points,
      text: "in their series, each is {place} the pair {from} and {to}",
      cites: guide.pair,
    }
  })
}
