// Looks recordings up by what's known of them, so that an orphan needn't be weighed against them
// all.
import ./evidence { Rarity, rarity_of }
import ./fragments { Fragment, Title }
import ./lookups { in_both }
import ./recordings { Recording }
import ./sizes { Band }
import ./splitting { title_of }

// The recordings that have each key, in rising order.
type Index = Map<Text, List<Size>>

spec fn is_listed(index: Index, key: Text, recording: Size) -> Bool {
  index.get(key) is some(holders) and holders.has(recording)
}

spec fn rises_to(index: Index, last: Int) -> Bool {
  every _, holders in index {
    holders.is_sorted() and every holder in holders { holder <= last }
  }
}

spec fn keeps_all(after: Index, before: Index) -> Bool {
  every key, holders in before {
    every holder in holders { is_listed(after, key, holder) }
  }
}

fn list_under(edit index: Index, key: Text, recording: Size) {
  proved require rises_to(index, recording)
  claim rises_to(index, recording)
    and keeps_all(index, old index)
    and is_listed(index, key, recording)

  edit holders = index.get_or_insert(key, [])
  if holders.last() != recording { holders.push(recording) }
}

fn list_fragments(edit index: Index, fragments: [Fragment], recording: Size) {
  proved require rises_to(index, recording)
  claim rises_to(index, recording) and keeps_all(index, old index)
  claim every fragment in fragments { is_listed(index, fragment.key, recording) }

  for fragment in fragments { list_under(edit index, fragment.key, recording) }
}

pub type Catalog {
  pub readonly titles: List<Title>,
  by_fragment: Index,
  by_folder: Index,
  // Both are in order of size.
  sizes: List<Int>,
  by_size: List<Size>,
}
  claim every _, holders in @by_fragment { holders.is_sorted() }
  claim every _, holders in @by_folder { holders.is_sorted() }
  claim @sizes.size == @by_size.size and @sizes.is_sorted()

pub spec fn Catalog.holders(self, key: Text) -> [Size] { @by_fragment.get(key) else [] }

// The recording can be found by each fragment of its title.
pub spec fn Catalog.has_title(self, recording: Size) -> Bool {
  @titles.get(recording) is some(title)
    and every fragment in title.own + title.borrowed { @holders(fragment.key).has(recording) }
}

pub spec fn Catalog.has_folder(self, recording: Size, folder: Text) -> Bool {
  @by_folder.get(folder) is some(holders) and holders.has(recording)
}

pub spec fn Catalog.has_size(self, recording: Size, bytes: Int) -> Bool {
  any at, one in @by_size { one == recording and @sizes.get(at) == bytes }
}

// Every recording but a link can be found by its title, its folder and its size.
pub spec fn Catalog.covers(self, recordings: [Recording]) -> Bool {
  @titles.size == recordings.size and every index, recording in recordings {
    if recording.size is some(bytes) {
      @has_title(index) and @has_folder(index, recording.at.folder) and @has_size(index, bytes)
    }
  }
}

// A link is only another name for a recording, so no lookup returns one.
pub fn Catalog.new(recordings: [Recording]) -> Catalog {
  claim result.covers(recordings)

  titles = recordings.map(recording => title_of(recording.at.folder, recording.stem))
  var by_fragment = Index(), by_folder = Index(), sized = List<(Int, Size)>()
  for index, title in titles {
    invariant rises_to(by_fragment, index) and rises_to(by_folder, index)
    invariant every done in 0..index {
      if recordings[done].size is some(bytes) {
        sized.has((bytes, done))
          and is_listed(by_folder, recordings[done].at.folder, done)
          and every fragment in titles[done].own + titles[done].borrowed {
            is_listed(by_fragment, fragment.key, done)
          }
      }
    }

    bytes = recordings[index].size else continue
    sized.push((bytes, index))
    list_under(edit by_folder, recordings[index].at.folder, index)
    list_fragments(edit by_fragment, title.own + title.borrowed, index)
  }

  sized.sort()
  Catalog {
    titles,
    by_fragment,
    by_folder,
    sizes: sized.map(pair => pair.0),
    by_size: sized.map(pair => pair.1),
  }
}

pub fn Catalog.in_folder(self, folder: Str) -> [Size] {
  claim result.is_sorted()
  claim every recording: Size {
    if @has_folder(recording, folder) { result.has(recording) }
  }

  @by_folder.get(folder) else []
}

pub fn Catalog.with_size(self, band: Band) -> [Size] {
  claim never panics
  claim every recording: Size {
    every bytes: Int {
      if @has_size(recording, bytes) and band.has(bytes) { result.has(recording) }
    }
  }

  start = @sizes.partition_point(bytes => bytes < band.low)
  @by_size[start..][..@sizes[start..].partition_point(bytes => bytes <= band.high)]
}

pub fn Catalog.with_fragment(self, fragment: Fragment) -> [Size] {
  claim result == @holders(fragment.key) and result.is_sorted()

  @by_fragment.get(fragment.key) else []
}

pub fn Catalog.rarity(self, fragment: Fragment) -> Rarity {
  rarity_of(@with_fragment(fragment).size)
}

pub fn Catalog.with_all(self, wanted: [Fragment]) -> List<Size> {
  claim result.is_sorted()
  claim every recording: Size {
    result.has(recording)
      == (wanted.size > 0 and every fragment in wanted { @holders(fragment.key).has(recording) })
  }

  rarest = wanted.min_by(fragment => @with_fragment(fragment).size) else return []
  var found = copy @with_fragment(rarest)
  for at, fragment in wanted {
    invariant found.is_sorted()
    invariant every recording: Size {
      found.has(recording)
        == (@holders(rarest.key).has(recording)
          and every done in wanted[..at] { @holders(done.key).has(recording) })
    }

    if fragment.key != rarest.key { found = in_both(found, @with_fragment(fragment)) }
  }

  found
}
