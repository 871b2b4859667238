// Compares two names by their fragments.
import ./fragments { Fragment, Sort, Title }
import ./sides { are_other_tapes }

fn are_same_fragment(one: Fragment, other: Fragment) -> Bool {
  one.key == other.key and one.siding.agrees_with(other.siding)
}

fn keys_of_sort(name: [Fragment], sort: Sort) -> List<Text> {
  name.filter(fragment => fragment.sort == sort).map(fragment => fragment.key)
}

fn are_in_order_among(few: [Text], many: [Text]) -> Bool {
  var found = 0
  for key in many {
    if few.get(found) == key { found += 1 }
  }

  found == few.size
}

// Where a title's own numbers don't cover a name's, its folder's count too. So "Duga 2/Face A"
// isn't "Duga 1 face A", though "Disk 2/Track 5" is "Track 5".
fn folder_conflict(title: Title, name: [Fragment]) -> Sort? {
  clash = try title.folder.first_where(fragment => {
    if not fragment.sort.tells_apart { return false }
    wanted = keys_of_sort(name, fragment.sort)
    own = keys_of_sort(title.own, fragment.sort)
    whole = keys_of_sort(title.folder, fragment.sort) + own
    wanted.size > own.size
      and not are_in_order_among(wanted, whole)
      and not are_in_order_among(whole, wanted)
  })

  clash.sort
}

// `missing` is what only the old name has, and `extra` is what only the new one has of its own.
pub data Comparison {
  shared: List<Fragment>,
  missing: List<Fragment>,
  extra: List<Fragment>,
  folder_conflict: Sort? = none,
}

// Words may change places, but numbers may not: tape 1 side 2 isn't tape 2 side 1.
pub fn compare(before: [Fragment], after: Title) -> Comparison {
  claim every one: Fragment {
    result.shared.count_of(one) + result.missing.count_of(one) == before.count_of(one)
  }

  claim every one in result.shared { after.has(one) }
  claim every one in result.extra { after.own.has(one) }
  claim every one in after.own {
    result.extra.has(one) or any mine in before { mine.key == one.key }
  }

  var shared = List<Fragment>(), missing = List<Fragment>(), extra = copy after.own
  var numbers_from = 0
  for fragment in before {
    invariant every one in extra { after.own.has(one) }

    from = if fragment.sort is :number { numbers_from } else { 0 }
    if extra[from..].find_where(other => are_same_fragment(other, fragment)) is some(offset) {
      at = from + offset
      _ = extra.remove(at)
      if fragment.sort is :number {
        numbers_from = at
      } else if at < numbers_from {
        numbers_from -= 1
      }

      shared.push(fragment)
    } else if after.borrowed.any(other => are_same_fragment(other, fragment)) {
      shared.push(fragment)
    } else {
      missing.push(fragment)
    }
  }

  Comparison { shared, missing, extra, folder_conflict: folder_conflict(after, before) }
}

// "5.3.1998" is read as a year and two numbers, as it could be tape 5, side 3. Either way, it isn't
// 1998-04-15.
fn is_another_day(dated: [Fragment], undated: [Fragment]) -> Bool {
  date = dated.first_where(fragment => fragment.sort is :day) else return false
  numbers = keys_of_sort(undated, :number)
  parts = date.key.split('-').map(part => part.trim_start_chars("0"))
  numbers.size >= 2
    and parts.any(part => numbers.count(number => number == part) < parts.count(one => one == part))
}

// Returns a sort of fragment on which the names disagree, such as "side A" against "side B".
pub fn Comparison.conflict(self) -> Sort? {
  clash = @missing.first_where(gone => {
    gone.sort.tells_apart and @extra.any(come => come.sort == gone.sort)
  })

  if clash is some(gone) { return gone.sort }
  if @shared.any(fragment => fragment.sort is :year)
      and (is_another_day(@missing, @extra) or is_another_day(@extra, @missing)) {
    return :day
  }

  if are_other_tapes(@shared, @missing, @extra) { return :side }
  @folder_conflict
}

// Whether each name lacks a number, year, date or side of the other's, even one of another sort.
// What the title borrows is part of its name.
pub fn Comparison.each_lacks_a_number(self, after: Title) -> Bool {
  unshared = after.borrowed.filter(fragment => not @shared.any(one => one.key == fragment.key))
  @missing.any(gone => gone.sort.tells_apart)
    and (@extra + unshared).any(come => come.sort.tells_apart)
}

// Every tape has a "Face A", so only the folders tell "Tape 12/Face A" from "Tape 13/Face A".
// Returns the sort of fragment on which they disagree, if they have the same words and neither
// title has a word of its own.
pub fn conflict_of_folders(one: Title, another: Title) -> Sort? {
  if one.folder.is_empty() or another.folder.is_empty() { return none }
  folders = compare(one.folder, Title { own: another.folder })
  if (folders.missing + folders.extra).any(fragment => not fragment.sort.tells_apart) {
    return none
  }

  folders.conflict()
}
