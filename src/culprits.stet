// Finds which moves would cost intact pairs. Only a survey can tell, and a survey is slow, so moves
// are tried in batches, and a batch that costs a pair is split.
import ./archive { Companion }
import ./orphans { sibling_key }

// A line of a plan, and the companion that it would take away.
pub data Departure { line: Size, companion: Companion }

type Batch = List<Departure>

// What a departure is to the companions that lose their pairs, from the least suspect to the most.
type Bond = stranger | neighbor | sibling | sibling_with_size

// Each line that's tried alone takes a survey, so a larger batch may be blamed as a whole.
const max_tried_alone = 20

// Returns the batches to try in place of one that costs the `lost` companions their pairs, or none
// if each of its lines is to blame.
fn parts_of(batch: [Departure], lost: [Companion]) -> List<Batch> {
  if batch.size == 1 { return [] }
  folders = Set.of(lost.map(file => file.at.folder))
  families = Set.of(lost.map(file => sibling_key(file)))
  by_bond = batch.group_by(one => {
    if not folders.has(one.companion.at.folder) { return Bond.stranger }
    if not families.has(sibling_key(one.companion)) { return Bond.neighbor }
    if one.companion.clues.sizes.is_empty() { Bond.sibling } else { Bond.sibling_with_size }
  })

  if by_bond.size > 1 {
    return Bond.all.filter_map(bond => copy try by_bond.get(bond))
  }

  if batch.size <= max_tried_alone or not by_bond.has(:sibling_with_size) {
    return [copy batch[..batch.size / 2], copy batch[batch.size / 2..]]
  }

  // If each takes a size from a different family, each has a loss of its own that it explains.
  by_family = batch.group_by(one => sibling_key(one.companion)).values()
  if by_family.size == batch.size { return [] }
  [by_family.map(family => family[0]), by_family.flat_map(family => copy family[1..])]
}

// Returns the lines that can be carried out together. `lost_by` says which companions some lines
// would cost their pairs.
pub fn harmless_among(all: [Departure], lost_by: fn(Set<Size>) -> List<Companion>) -> Set<Size> {
  var kept = Set<Size>()

  // A line may be harmless only along with one that's kept later, so it's then tried again.
  loop {
    var batches: List<Batch> = [all.filter(one => not kept.has(one.line))]
    var kept_at_first_blame: Size? = none
    while batches.pop() is some(batch) {
      tried = kept.union(Set.of(batch.map(one => one.line)))
      lost = lost_by(tried)
      if lost.is_empty() {
        kept = tried
        continue
      }

      parts = parts_of(batch, lost)
      if parts.is_empty() and kept_at_first_blame is none { kept_at_first_blame = kept.size }
      batches.append(parts.reversed())
    }

    if kept_at_first_blame is none or kept_at_first_blame == kept.size { return kept }
  }
}
