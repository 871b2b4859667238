// Gathers what's known about each companion that has no recording of its name beside it.
import unicode
import ./archive { Archive, Companion }
import ./catalog { Catalog }
import ./evidence { Evidence, Rarity, crowd, rarity_of }
import ./fragments { Fragment }
import ./names { OldName }
import ./recordings { Recording }
import ./sizes { Agreement, StatedSize }
import ./tags { separators }
import ./verdicts { Pair, Slot, is_orphan }

// `size_source` is the name of the file that gives the sizes.
pub data Orphan {
  companion: Size,
  old_names: List<OldName>,
  sizes: List<StatedSize>,
  size_source: Text,
  sibling_slots: List<Slot>,  // other than its own
  // The recordings that it or a sibling would have been paired with.
  set_aside_from: List<Size>,
}

pub fn Orphan.own_name(self) -> [Fragment] { @old_names[0].fragments }

// Siblings, such as a.txt and a.fr.srt, were left behind by one recording.
pub fn sibling_key(companion: Companion) -> (Text, Text) {
  (companion.at.folder, unicode.name_key(companion.label.name.untagged.trim_end_chars(separators)))
}

// Each companion that's in none of the pairs is there once, and no other is.
pub spec fn are_orphans_of(orphans: [Orphan], files: Archive, intact: [Pair]) -> Bool {
  orphans.all_distinct(orphan => orphan.companion)
    and (every orphan in orphans {
      orphan.companion < files.companions.size and is_orphan(intact, orphan.companion)
    })
    and every companion in 0..files.companions.size {
      if is_orphan(intact, companion) {
        any orphan in orphans { orphan.companion == companion }
      }
    }
}

// An orphan that mentions no size goes by a sibling's, even one in a pair that's `guessed` to be
// intact.
pub fn orphans_of(
  files: Archive,
  intact: [Pair],
  guessed: [Pair] = [],
  set_aside: [Pair] = [],
) -> List<Orphan> {
  claim are_orphans_of(result, files, intact)

  // The rules about sizes are proved of orphans, so each has to keep the sizes that it mentions.
  claim every orphan in result {
    files.companions.get(orphan.companion) is some(file)
      and (file.clues.sizes.is_empty() or orphan.sizes == file.clues.sizes)
  }

  together = Set.of(intact.map(pair => pair.companion))
  var alone = List<Size>(), slots = Map<(Text, Text), List<Slot>>()
  for index, file in files.companions {
    invariant alone.all_distinct(companion => companion)
    invariant every companion in alone { companion < index and is_orphan(intact, companion) }
    invariant every companion in 0..index {
      if is_orphan(intact, companion) { alone.has(companion) }
    }

    if together.has(index) { continue }
    alone.push(index)
    slots.get_or_insert(sibling_key(file), []).push_unique(file.label.slot)
  }

  var informed = Map<(Text, Text), Size>()
  for index in (alone + guessed.map(pair => pair.companion)).sorted() {
    file = files.companions[index]
    if not file.clues.sizes.is_empty() { _ = informed.get_or_insert(sibling_key(file), index) }
  }

  doubted = set_aside.group_by(pair => sibling_key(files.companions[pair.companion]))
  alone.map(companion => {
    file = files.companions[companion]
    sibling = if file.clues.sizes.is_empty() { informed.get(sibling_key(file)) } else { none }
    source = files.companions[sibling else companion]
    Orphan {
      companion,
      old_names: names.old_names(file),
      sizes: source.clues.sizes,
      size_source: source.at.name,
      sibling_slots: slots[sibling_key(file)].filter(slot => slot != file.label.slot),
      set_aside_from: doubted.get(sibling_key(file)).map(pairs => pairs.map(pair => pair.recording))
        else [],
    }
  })
}

pub spec fn Orphan.gives_exactly(self, bytes: Int) -> Bool {
  any size in @sizes {
    any band in size.bands { band.agreement is :exact and band.low <= bytes <= band.high }
  }
}

// It mentions no size, or one that this many bytes could be.
pub spec fn Orphan.allows(self, bytes: Int) -> Bool {
  @sizes.is_empty() or any size in @sizes {
    any band in size.bands { band.low <= bytes <= band.high }
  }
}

data SizeMatch { size: read StatedSize, agreement: Agreement }

// Returns the size mentioned that best fits a file of this many bytes.
fn Orphan.best_size(self, bytes: Int) -> SizeMatch? {
  claim (result is none) == not any size in @sizes {
    any band in size.bands { band.has(bytes) }
  }

  claim (result is some(best) and best.agreement is :exact) == @gives_exactly(bytes)
  claim if result is some(best) {
    @sizes.has(best.size)
      and any band in best.size.bands { band.agreement == best.agreement and band.has(bytes) }
  }

  for tried, agreement in Agreement.all {
    invariant every size in @sizes {
      every band in size.bands { Int(band.agreement) >= tried or not band.has(bytes) }
    }

    for size in @sizes {
      if size.bands.any(band => band.agreement == agreement and band.has(bytes)) {
        return SizeMatch { size, agreement }
      }
    }
  }

  none
}

fn Orphan.agreement(self, bytes: Int) -> Agreement? { @best_size(bytes)?.agreement }

pub fn Orphan.is_exact_size(self, recording: Recording) -> Bool {
  claim result == (recording.size is some(bytes) and @gives_exactly(bytes))

  recording.size is some(bytes) and @agreement(bytes) == :exact
}

pub fn Orphan.rules_out(self, bytes: Int) -> Bool {
  claim result == not @allows(bytes)

  not @sizes.is_empty() and @agreement(bytes) is none
}

pub spec fn Orphan.is_size_lead(self, recordings: Catalog, recording: Size) -> Bool {
  any size in @sizes {
    any band in size.bands {
      recordings.with_size(band).size <= crowd and recordings.with_size(band).has(recording)
    }
  }
}

// Returns the recordings that a size singles out.
pub fn Orphan.size_leads(self, recordings: Catalog) -> List<Size> {
  claim every recording: Size {
    if @is_size_lead(recordings, recording) { result.has(recording) }
  }

  @sizes.flat_map(size => size.bands.flat_map(band => {
    holders = recordings.with_size(band)
    if holders.size <= crowd { copy holders } else { [] }
  }))
}

// A recording that was converted or trimmed has a new size, so a good name can outweigh this enough
// to earn a listen.
const wrong_size_points = -40

// The most that a size adds to a recording that it doesn't single out.
pub const crowded_size_points = max(Rarity.everywhere.exact_size, Rarity.everywhere.rounded_size)

// Returns the most that a size adds to this recording, unless it's one of the `size_leads`.
pub fn Orphan.size_ceiling(self, bytes: Int) -> Int {
  if @sizes.is_empty() { return 0 }
  if @rules_out(bytes) { wrong_size_points } else { crowded_size_points }
}

// How many recordings an orphan's sizes fit between them, for each sort of agreement.
pub type SizeCounts = Map<Agreement, Size>

pub spec fn Orphan.is_counted_in(self, counts: SizeCounts, recordings: Catalog) -> Bool {
  every size in @sizes {
    every band in size.bands {
      counts.get(band.agreement) is some(count) and count >= recordings.with_size(band).size
    }
  }
}

// An inventory gives the size of every recording, and so points to none of them.
pub fn Orphan.count_sizes(self, recordings: Catalog) -> SizeCounts {
  claim @is_counted_in(result, recordings)

  bands = Set.of(@sizes.flat_map(size => size.bands)).keys()
  var counts = SizeCounts()
  for at, band in bands {
    invariant every done in bands[..at] {
      counts.get(done.agreement) is some(count) and count >= recordings.with_size(done).size
    }

    counts.get_or_insert(band.agreement, 0) += recordings.with_size(band).size
  }

  counts
}

pub fn Orphan.weigh_size(self, bytes: Int, counts: SizeCounts) -> Evidence? {
  claim (result is none) == @sizes.is_empty()
  claim every recordings: Catalog {
    every recording: Size {
      if result is some(item)
          and @is_counted_in(counts, recordings)
          and recordings.has_size(recording, bytes)
          and not @is_size_lead(recordings, recording) {
        item.points <= @size_ceiling(bytes)
      }
    }
  }

  first = try @sizes.first()
  actual = "the recording has {bytes.with_commas()} bytes"
  best = @best_size(bytes) else return Evidence {
    points: wrong_size_points,
    text: "{@size_source} says {first.text}, but {actual}",
  }

  rarity = rarity_of(counts[best.agreement])
  says = "{@size_source} says {best.size.text}"
  match best.agreement {
    :exact => Evidence { points: rarity.exact_size, text: "{says}, which is exact" }
    :rounded => Evidence { points: rarity.rounded_size, text: "{says}, and {actual}" }
    :near => Evidence {
      points: rarity.rounded_size / 2,
      text: "{says}, and {actual}, which is close",
    }
  }
}
