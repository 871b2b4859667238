// Looks recordings up by what's known of them, so that an orphan needn't be weighed against them
// all.
import ./archive { Recording }
import ./evidence { Rarity, rarity_of }
import ./fragments { Fragment, Title, title_of }
import ./lookups { in_both }
import ./sizes { Band }

pub type Catalog {
  pub readonly titles: List<Title>,
  by_fragment: Map<Text, List<Size>>,
  by_folder: Map<Text, List<Size>>,
  // Both are in order of size.
  sizes: List<Int>,
  by_size: List<Size>,
}

// A link is only another name for a recording, so no lookup returns one.
pub fn Catalog.new(recordings: [Recording]) -> Catalog {
  titles = recordings.map(recording => title_of(recording.at.folder, recording.stem))
  var by_fragment = Map<Text, List<Size>>(), by_folder = Map<Text, List<Size>>()
  var sized = List<(Int, Size)>()
  for index, title in titles {
    bytes = recordings[index].size else continue
    sized.push((bytes, index))
    by_folder.get_or_insert(recordings[index].at.folder, []).push(index)
    for fragment in title.own + title.borrowed {
      edit holders = by_fragment.get_or_insert(fragment.key, [])
      if holders.last() != index { holders.push(index) }
    }
  }

  sized.sort()
  Catalog {
    titles,
    by_fragment,
    by_folder,
    sizes: sized.map(pair => pair.0),
    by_size: sized.map(pair => pair.1),
  }
}

pub fn Catalog.in_folder(self, folder: Str) -> [Size] { @by_folder.get(folder) else [] }

pub fn Catalog.with_size(self, band: Band) -> [Size] {
  start = @sizes.partition_point(bytes => bytes < band.low)
  @by_size[start..][..@sizes[start..].partition_point(bytes => bytes <= band.high)]
}

// The list is in rising order.
pub fn Catalog.with_fragment(self, fragment: Fragment) -> [Size] {
  @by_fragment.get(fragment.key) else []
}

pub fn Catalog.rarity(self, fragment: Fragment) -> Rarity {
  rarity_of(@with_fragment(fragment).size)
}

pub fn Catalog.with_all(self, wanted: [Fragment]) -> List<Size> {
  rarest = wanted.min_by(fragment => @with_fragment(fragment).size) else return []
  var found = copy @with_fragment(rarest)
  for fragment in wanted {
    if fragment.key != rarest.key { found = in_both(found, @with_fragment(fragment)) }
  }

  found
}
