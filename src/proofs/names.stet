// Why no title gets more for a name than its ceiling, or than 25 points if they're numbered apart.
part of names

// Each fragment is in `whole` at least as often as it's in `some_of`.
spec fn is_part_of(some_of: [Fragment], whole: [Fragment]) -> Bool {
  every one: Fragment { some_of.count_of(one) <= whole.count_of(one) }
}

proof fn part_sums_to_less(some_of: [Fragment], whole: [Fragment], f: fn(Fragment) -> Int) {
  require is_part_of(some_of, whole)
  require every one in whole { f(one) >= 0 }
  claim some_of.sum(f) <= whole.sum(f)
  decreases some_of.size

  if some_of.last() is some(last) {
    if whole.find_where(one => one == last) is some(at) {
      part_sums_to_less(some_of[..some_of.size - 1], whole.without(at), f)
    }
  }
}

proof fn count_written(name: [Fragment], habits: Habits, one: Fragment) {
  claim habits.written_for(name).count_of(one)
    == name.sum(gone => habits.written_for([gone]).count_of(one))
}

// `names` compares the old name with the title, and `allowing` is the same or allows for the
// habits.
proof fn name_is_below_ceiling(
  counted: CountedName,
  title: Title,
  names: Comparison,
  allowing: Comparison,
  recordings: Catalog,
  habits: Habits,
) {
  require every one: Fragment {
    names.shared.count_of(one) + names.missing.count_of(one) == counted.name.fragments.count_of(one)
  }

  require every one in names.shared { title.has(one) }
  require every one in allowing.shared { title.has(one) }
  require every one: Fragment {
    allowing.shared.count_of(one)
      <= names.shared.count_of(one) + habits.written_for(names.missing).count_of(one)
  }

  require every gone in names.missing { allowing.missing.has(gone) or habits.may_remove(gone) }
  claim most_for(allowing.shared, recordings)
    <= most_in(title, counted.sharable(habits), recordings)
  claim if allowing.missing.is_empty() and not allowing.shared.is_empty() {
    counted.may_be_whole_in(title, habits)
  }

  prove every one: Fragment {
    allowing.shared.count_of(one) <= counted.sharable(habits).count_of(one)
  } by {
    count_written(names.missing, habits, one)
    count_written(counted.name.fragments, habits, one)
    part_sums_to_less(
      names.missing,
      counted.name.fragments,
      gone => habits.written_for([gone]).count_of(one),
    )
  }

  part_sums_to_less(allowing.shared, counted.sharable(habits), fragment => if title.has(fragment) {
    most_points(fragment, recordings)
  } else {
    0
  })

  prove most_for(allowing.shared, recordings) == most_in(title, allowing.shared, recordings)
  prove every one in counted.name.fragments { names.shared.has(one) or names.missing.has(one) } by {
    prove counted.name.fragments.count_of(one) > 0
  }

  prove every one in allowing.shared { counted.sharable(habits).has(one) } by {
    prove allowing.shared.count_of(one) > 0
  }
}

// `names` compares the name with the title.
proof fn comparison_shows_numbers(name: [Fragment], title: Title, names: Comparison) {
  require every one: Fragment {
    names.shared.count_of(one) + names.missing.count_of(one) == name.count_of(one)
  }

  require every one in names.shared { title.has(one) }
  require every one in title.own {
    names.extra.has(one) or any mine in name { mine.key == one.key }
  }

  claim if are_numbered_apart(name, title) { names.each_lacks_a_number(title) }
}
