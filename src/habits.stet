// Learns how this family renames things, from pairs that are still together.
import ./comparisons { Comparison }
import ./fragments { Fragment, has_word }

// One renaming may be a whim.
const min_pairs = 2

// What a habit acts on: one word, or any year or date. Numbers and sides are never a habit.
fn subject_of(fragment: Fragment) -> Text? {
  match fragment.sort {
    :word | :filler => fragment.key
    :year | :day => "a {fragment.sort.title}"
    :number | :side => none
  }
}

fn shown(fragment: Fragment) -> Text {
  if fragment.sort.tells_apart { "a {fragment.sort.title}" } else { "\"{fragment.spelling}\"" }
}

pub data Habit { action: Text, pairs: Int }

pub fn Habit.describe(self) -> Text { "{@action} ({@pairs} pairs)" }

data Replacement { by: List<Fragment>, habit: Habit }

// Each is keyed by its subject.
pub type Habits {
  replaced: Map<Text, Replacement> = Map(),
  dropped: Map<Text, Habit> = Map(),
  added: Map<Text, Habit> = Map(),
}

// How many lessons showed each subject, with one fragment as an example.
type Tally = Map<Text, (Fragment, Int)>

fn count_once(edit tally: Tally, seen: [Fragment]) {
  var counted = Set<Text>()
  for fragment in seen {
    subject = subject_of(fragment) else continue
    if counted.add(subject) { tally.get_or_insert(subject, (fragment, 0)).1 += 1 }
  }
}

// Returns the words that may have taken the place of the missing one at `at`. In "sj tape" and
// "Sunjata cassette", each word has its like.
fn successors(lesson: Comparison, at: Size) -> List<Fragment> {
  sort = lesson.missing[at].sort
  alike = lesson.extra.filter(come => come.sort == sort)
  if alike.is_empty() {
    return lesson.extra.filter(come => not come.sort.tells_apart)
  }

  if alike.size != lesson.missing.count(gone => gone.sort == sort) { return alike }
  [alike[lesson.missing[..at].count(gone => gone.sort == sort)]]
}

fn habits_of(tally: Tally, verb: Str) -> Map<Text, Habit> {
  var found = Map<Text, Habit>()
  for subject, (example, pairs) in tally {
    if pairs >= min_pairs {
      found[subject] = Habit { action: "{verb} {shown(example)}", pairs }
    }
  }

  found
}

// A name such as ZOOM0012 is only its number. If that went with the rest, the new name says nothing
// of what ZOOM0013 became.
fn is_numbered_afresh(renaming: Comparison) -> Bool {
  renaming.shared.all(kept => kept.sort.tells_apart)
    and not has_word(renaming.missing)
    and renaming.missing.any(gone => gone.sort is :number)
}

// Each renaming compares one recording's old name with its present one.
pub fn learn(renamings: [Comparison]) -> Habits {
  lessons = renamings.filter(renaming => not is_numbered_afresh(renaming))
  var went = Tally(), followers = Map<Text, Tally>()
  for lesson in lessons {
    count_once(edit went, lesson.missing)
    for at, gone in lesson.missing {
      if gone.sort.tells_apart or lesson.missing[..at].any(earlier => earlier.key == gone.key) {
        continue
      }

      count_once(edit followers.get_or_insert(gone.key, Map()), successors(lesson, at))
    }
  }

  var found = Habits {}
  for key, tally in followers {
    (gone, times) = went[key]
    usual = tally.values().filter(((_, pairs)) => pairs >= min_pairs and 2 * pairs > times)
    fewest = usual.map(((_, pairs)) => pairs).min() else continue
    by = usual.map(((come, _)) => come)
    action = "writing {by.map(come => shown(come)).join(" ")} for {shown(gone)}"
    found.replaced[key] = Replacement { by, habit: Habit { action, pairs: fewest } }
  }

  // What the replacements don't explain was dropped or added, unless the name was made afresh.
  var dropped = Tally(), added = Tally()
  for lesson in lessons {
    (rest, _) = found.apply(lesson)
    has_new_title = has_word(rest.missing) and has_word(rest.extra) and not has_word(rest.shared)
    if rest.shared.is_empty() or has_new_title { continue }
    count_once(edit dropped, rest.missing)
    count_once(edit added, rest.extra)
  }

  found.dropped = habits_of(dropped, "dropping")
  found.added = habits_of(added, "adding")
  found
}

// Returns the comparison without the differences that are habits, and those habits.
pub fn Habits.apply(self, names: Comparison) -> (Comparison, List<Habit>) {
  claim every one in result.0.shared {
    names.shared.has(one) or any come in names.extra { come.key == one.key }
  }

  claim every one: Fragment {
    result.0.shared.count_of(one)
      <= names.shared.count_of(one) + @written_for(names.missing).count_of(one)
  }

  claim every gone in names.missing { result.0.missing.has(gone) or @may_remove(gone) }

  var rest = Comparison { ..names, missing: [] }, used = List<Habit>()
  for at, gone in names.missing {
    invariant every come in rest.extra { names.extra.has(come) }

    invariant every one: Fragment {
      rest.shared.count_of(one)
        <= names.shared.count_of(one) + @written_for(names.missing[..at]).count_of(one)
    }

    if @replaced.get(gone.key) is some(swap)
        and swap.by.all(come => rest.extra.any(extra => extra.key == come.key)) {
      rest.extra.retain(extra => not swap.by.any(come => come.key == extra.key))
      rest.shared.extend(swap.by)
      used.push_unique(swap.habit)
    } else if subject_of(gone) is some(subject) and @dropped.get(subject) is some(habit) {
      used.push_unique(habit)
    } else {
      rest.missing.push(gone)
    }
  }

  rest.extra.retain(come => {
    habit = @added.get(subject_of(come) else return true) else return true
    used.push_unique(habit)
    false
  })

  (rest, used)
}

pub spec fn Habits.written_for(self, name: [Fragment]) -> [Fragment] {
  name.flat_map(fragment => if @replaced.get(fragment.key) is some(swap) {
    swap.by[..]
  } else {
    []
  })
}

// Returns the words that the habits write for some of these.
pub fn Habits.replacements(self, name: [Fragment]) -> List<Fragment> {
  claim result == @written_for(name)

  name.flat_map(fragment => if @replaced.get(fragment.key) is some(swap) {
    copy swap.by
  } else {
    []
  })
}

pub fn Habits.may_remove(self, fragment: Fragment) -> Bool {
  @replaced.has(fragment.key) or (subject_of(fragment) is some(subject) and @dropped.has(subject))
}

// Returns what should be left of a name after the habits.
pub fn Habits.predict(self, name: [Fragment]) -> List<Fragment> {
  name.flat_map(fragment => {
    if @replaced.get(fragment.key) is some(swap) { return copy swap.by }
    if subject_of(fragment) is some(subject) and @dropped.has(subject) { [] } else { [fragment] }
  })
}

// The commonest are first.
pub fn Habits.all(self) -> List<Habit> {
  every_habit = @replaced.map((_, swap) => swap.habit) + @dropped.values() + @added.values()
  every_habit.sorted_by(habit => -habit.pairs)
}
