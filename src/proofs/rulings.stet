// What each step of judging a plan tells the next.
part of rulings

spec fn Paths.are_of(self, files: Archive) -> Bool {
  (every path, index in @companions {
    files.companions.get(index) is some(file) and not file.is_link and is_path_of(path, file.at)
  })
    and every path, index in @recordings {
      files.recordings.get(index) is some(file) and not file.is_link and is_path_of(path, file.at)
    }
}

spec fn is_path_of(path: Text, at: Location) -> Bool { at.path() returns _ and at.path() == path }

spec fn Judge.knows_archive(self) -> Bool {
  @paths.are_of(@files)
    and @files.are_places_of(@filled, @intact)
    and every pair in @intact { @together.has(pair.companion) }
}

// Each line has the ruling that it had, or is refused.
spec fn grants_no_more(after: [Ruling], before: [Ruling]) -> Bool {
  after.size == before.size
    and every at, ruling in after { ruling is :refused(_) or ruling == before[at] }
}

spec fn is_owner(owners: Map<Need, Size?>, need: Need, line: Int) -> Bool {
  owners.get(need) is some(owner) and (owner is none or owner == line)
}

spec fn are_owners(owners: Map<Need, Size?>, rulings: [Ruling]) -> Bool {
  every at, ruling in rulings {
    every need: Need {
      if ruling.has_need(need) { is_owner(owners, need, at) }
    }
  }
}
