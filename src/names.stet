// Weighs what a recording's name has in common with the name that it may once have had.
part proofs/names

import ./archive { Companion }
import ./catalog { Catalog }
import ./comparisons { Comparison, compare }
import ./evidence { Evidence, Points, rarity_of, sum_of, total }
import ./fragments { Fragment, Sort, Title, has_word }
import ./habits { Habits }
import ./lookups { Ceiling, Lookup, allows, are_rising, worth, reaching }
import ./splitting { fragments_of, title_of }

// However many fragments two names share, a word that each lacks keeps them short of a proposal.
const max_shared_points = 50
const other_words_penalty = 10

// "98" and "2005" may be different dates, though "98" and "1998" may be one. It takes a listen.
const max_points_if_numbered_apart = 25

// `tagged` keeps a tag such as "fr", which counts only if a recording has that very name.
pub type Source = stem | tagged | folder | stated

pub data OldName { source: Source, fragments: List<Fragment> }

// Returns what a companion's recording may have been called. The companion's own name is first.
pub fn old_names(companion: Companion) -> List<OldName> {
  title = title_of(companion.at.folder, companion.label.name.untagged)
  var found: List<OldName> = [OldName { source: :stem, fragments: title.own }]
  if not title.borrowed.is_empty() {
    found.push(OldName { source: :folder, fragments: title.borrowed + title.own })
  }

  for stem in companion.label.name.tagged {
    found.push(OldName { source: :tagged, fragments: fragments_of(stem) })
  }

  if companion.clues.recording_name is some(name) {
    found.push(OldName { source: :stated, fragments: fragments_of(name) })
  }

  found
}

// An old name, and how many recordings have all of it, as it stands and after the habits.
pub data CountedName { name: OldName, namesakes: Size, namesakes_by_habit: Size }

pub fn CountedName.new(name: OldName, recordings: Catalog, habits: Habits) -> CountedName {
  namesakes = recordings.with_all(name.fragments).size
  predicted = habits.predict(name.fragments)
  namesakes_by_habit = if predicted == name.fragments {
    namesakes
  } else {
    recordings.with_all(predicted).size
  }

  CountedName { name, namesakes, namesakes_by_habit }
}

pub table Overlap | points: Points | text: Str {
  same            | 40             | "the names are the same"
  extended        | 30             | "the recording's name has all of the old name"
  numbered        | 15             | "the recording's name has all of the old name, but adds a number or a side"
  shortened       | 15             | "the old name has all of the recording's name"
}

fn has_number(some_fragments: [Fragment]) -> Bool {
  some_fragments.any(fragment => fragment.sort is :number | :side)
}

pub fn overlap_of(names: Comparison) -> Overlap? {
  if names.shared.is_empty() { return none }
  if names.missing.is_empty() {
    if names.extra.is_empty() { return :same }
    return if has_number(names.extra) { :numbered } else { :extended }
  }

  if names.extra.is_empty() and has_word(names.shared) and not has_number(names.missing) {
    :shortened
  } else {
    none
  }
}

fn full_points(fragment: Fragment, recordings: Catalog) -> Points {
  match fragment.sort {
    :word => recordings.rarity(fragment).first_word
    :day => 15
    :year => 10
    :number => 8
    :side => 5
    :filler => 2
  }
}

// Words come in groups, such as a singer's names, so only the rarest counts in full.
fn shared_points(shared: [Fragment], recordings: Catalog) -> Points {
  claim 0 <= result
  claim result + (if has_word(shared) { 15 } else { 0 }) <= most_for(shared, recordings)

  var points = 0, has_counted_word = false
  rarest_first = shared.sorted_by(fragment => recordings.with_fragment(fragment).size)
  for at, fragment in rarest_first {
    invariant has_counted_word == any done in rarest_first[..at] { done.sort is :word }
    invariant points + (if has_counted_word { 15 } else { 0 })
      <= most_for(rarest_first[..at], recordings)

    points += if fragment.sort is :word and has_counted_word {
      recordings.rarity(fragment).next_word
    } else {
      full_points(fragment, recordings)
    }

    if fragment.sort is :word { has_counted_word = true }
  }

  min(points, max_shared_points)
}

pub fn weigh_conflict(sort: Sort) -> Evidence {
  Evidence { points: 0, text: "the names don't count, as each has a different {sort.title}" }
}

fn weigh_comparison(
  source: Source,
  names: Comparison,
  namesakes: Size,
  recordings: Catalog,
) -> List<Evidence> {
  claim sum_of(result)
    <= most_for(names.shared, recordings)
      + if names.missing.is_empty() and not names.shared.is_empty() {
        whole_name_points(namesakes)
      } else {
        0
      }

  overlap = overlap_of(names)
  if names.shared.is_empty() or (source is :tagged and overlap != :same) { return [] }
  if names.conflict() is some(sort) { return [weigh_conflict(sort)] }

  points = shared_points(names.shared, recordings)
  quoted = names.shared.map(fragment => "\"{fragment.spelling}\"").join(", ")
  subject = match source {
    :stem | :tagged => "the names"
    :folder => "with the companion's folder, the names"
    :stated => "with the file name that the companion gives, the names"
  }

  var found: List<Evidence> = [Evidence { points, text: "{subject} share {quoted}" }]
  if overlap is some(how) { found.push(Evidence { points: how.points, text: how.text }) }
  if names.missing.is_empty() and rarity_of(namesakes).whole_name != 0 {
    found.push(Evidence {
      points: rarity_of(namesakes).whole_name,
      text: "{namesakes} recordings have such a name",
    })
  }

  if has_word(names.missing) and has_word(names.extra) {
    found.push(Evidence {
      points: -min(points, other_words_penalty),
      text: "each name has a word that the other lacks",
    })
  }

  found
}

// Each name has a number, year, date or side that's nowhere in the other.
spec fn are_numbered_apart(name: [Fragment], title: Title) -> Bool {
  (any mine in name { mine.sort.tells_apart and not title.has(mine) })
    and any theirs in title.own + title.borrowed {
      theirs.sort.tells_apart and every mine in name { mine.key != theirs.key }
    }
}

// The habits are credited with whatever they add to the names' own worth.
fn weigh_one(
  counted: CountedName,
  title: Title,
  recordings: Catalog,
  habits: Habits,
) -> List<Evidence> {
  claim sum_of(result) <= counted.ceiling(title, recordings, habits)
  claim if are_numbered_apart(counted.name.fragments, title) { sum_of(result) <= 25 }

  names = compare(counted.name.fragments, title)
  proof name_is_below_ceiling(counted, title, names, names, recordings, habits)
  proof comparison_shows_numbers(counted.name.fragments, title, names)
  var found = weigh_comparison(counted.name.source, names, counted.namesakes, recordings)
  if names.conflict() is not none { return found }

  (allowing, used) = habits.apply(names)
  proof name_is_below_ceiling(counted, title, names, allowing, recordings, habits)
  if not used.is_empty() {
    with_habits =
      weigh_comparison(counted.name.source, allowing, counted.namesakes_by_habit, recordings)
    gain = total(with_habits) - total(found)
    if gain > 0 {
      habit_list = used.map(habit => habit.describe()).join(" and ")
      found.push(Evidence { points: gain, text: "the new name follows the habit of {habit_list}" })
    }
  }

  excess = total(found) - max_points_if_numbered_apart
  if excess > 0 and names.each_lacks_a_number(title) {
    found.push(Evidence {
      points: -excess,
      text: "each name has a number, date or side that the other lacks",
    })
  }

  found
}

// Goes by whichever of the old names fits best.
pub fn weigh(
  counted_names: [CountedName],
  title: Title,
  recordings: Catalog,
  habits: Habits,
) -> List<Evidence> {
  claim result.is_empty()
    or any counted in counted_names { sum_of(result) <= counted.ceiling(title, recordings, habits) }

  // Such names never earn more than a listen.
  claim if every counted in counted_names { are_numbered_apart(counted.name.fragments, title) } {
    sum_of(result) <= 25
  }

  var best = List<Evidence>()
  for counted in counted_names {
    found = weigh_one(counted, title, recordings, habits)
    if best.is_empty() or total(found) > total(best) { best = found }
  }

  best
}

// A shared word may be all of a shortened name, too.
fn most_points(fragment: Fragment, recordings: Catalog) -> Size {
  claim never panics

  full_points(fragment, recordings)
    + if fragment.sort is :word { Overlap.shortened.points } else { 0 }
}

// The most that a name adds when none of it is missing.
fn whole_name_points(namesakes: Size) -> Size {
  Overlap.same.points + rarity_of(namesakes).whole_name
}

fn CountedName.most_for_whole(self) -> Size {
  max(whole_name_points(@namesakes), whole_name_points(@namesakes_by_habit))
}

spec fn most_for(fragments: [Fragment], recordings: Catalog) -> Int {
  claim result >= 0

  fragments.sum(fragment => most_points(fragment, recordings))
}

spec fn CountedName.sharable(self, habits: Habits) -> [Fragment] {
  @name.fragments + habits.written_for(@name.fragments)
}

spec fn most_in(title: Title, fragments: [Fragment], recordings: Catalog) -> Int {
  claim result >= 0

  fragments.sum(fragment => if title.has(fragment) { most_points(fragment, recordings) } else { 0 })
}

spec fn CountedName.may_be_whole_in(self, title: Title, habits: Habits) -> Bool {
  (any fragment in @sharable(habits) { title.has(fragment) })
    and every fragment in @name.fragments { title.has(fragment) or habits.may_remove(fragment) }
}

// The most that a title can get for this name, going only by which fragments it has.
pub spec fn CountedName.ceiling(self, title: Title, recordings: Catalog, habits: Habits) -> Int {
  claim result >= 0

  most_in(title, @sharable(habits), recordings)
    + if @may_be_whole_in(title, habits) { @most_for_whole() } else { 0 }
}

// Returns at least the recordings that get `need` points from this name and the `others` together.
pub fn CountedName.contenders(
  self,
  others: [Lookup],
  need: Int,
  recordings: Catalog,
  habits: Habits,
) -> List<Ceiling> {
  require need > 0
  claim every recording, title in recordings.titles {
    if are_rising(others)
        and recordings.has_title(recording)
        and @ceiling(title, recordings, habits) + worth(others, recording) >= need {
      allows(result, recording, @ceiling(title, recordings, habits) + worth(others, recording))
    }
  }

  sharable = @name.fragments + habits.replacements(@name.fragments)
  lasting = @name.fragments.filter(fragment => not habits.may_remove(fragment))
  with_whole_name = if lasting.is_empty() {
    sharable.flat_map(fragment => copy recordings.with_fragment(fragment)).sorted()
  } else {
    recordings.with_all(lasting)
  }

  whole = Lookup { holders: with_whole_name, points: @most_for_whole() }
  parts = sharable.map(fragment => Lookup {
    holders: recordings.with_fragment(fragment),
    points: most_points(fragment, recordings),
  })

  prove every recording, title in recordings.titles {
    if recordings.has_title(recording) {
      @ceiling(title, recordings, habits) + worth(others, recording)
        <= worth(parts + [whole] + others, recording)
    }
  } by {
    prove every fragment in sharable {
      if title.has(fragment) { recordings.holders(fragment.key).has(recording) }
    }

    prove most_in(title, sharable, recordings) <= worth(parts, recording)
    prove if @may_be_whole_in(title, habits) { with_whole_name.has(recording) }
  }

  reaching(parts + [whole] + others, need)
}
