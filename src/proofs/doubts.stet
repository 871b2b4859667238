// Why the doubts that stay open are just the guesses to set aside.
part of doubts

spec fn Doubt.is_open(self, filled: Set<Place>) -> Bool {
  any recording in @alternatives {
    every slot in @slots { not filled.has(Place { recording, slot }) }
  }
}

spec fn Doubt.is_about(self, orphan: Orphan, files: Archive, recordings: Catalog) -> Bool {
  @pair.companion == orphan.companion
    and @siblings.0 == files.folder_of(orphan.companion)
    and files.slot_of(orphan.companion) is some(own)
    and @slots == orphan.sibling_slots + [own]
    and every recording: Size {
      @alternatives.has(recording) == is_alternative(recording, orphan, files, recordings)
    }
}

spec fn is_doubted(pair: Pair, doubts: [Doubt]) -> Bool {
  any doubt in doubts { doubt.pair == pair }
}

// There's one doubt for each guess that isn't firm.
spec fn are_doubts_of(
  doubts: [Doubt],
  guessed: [Pair],
  orphans: [Orphan],
  files: Archive,
  recordings: Catalog,
) -> Bool {
  doubts.all_distinct(doubt => doubt.pair.companion)
    and (every doubt in doubts {
      guessed.has(doubt.pair) and any orphan in orphans {
        doubt.is_about(orphan, files, recordings)
          and not is_firm(doubt.pair.recording, orphan, files, recordings)
      }
    })
    and every pair in guessed {
      every orphan in orphans {
        if orphan.companion == pair.companion {
          is_firm(pair.recording, orphan, files, recordings) or is_doubted(pair, doubts)
        }
      }
    }
}

proof fn open_means_free(
  doubt: Doubt,
  orphan: Orphan,
  filled: Set<Place>,
  intact: [Pair],
  files: Archive,
  recordings: Catalog,
) {
  require doubt.is_about(orphan, files, recordings) and files.are_places_of(filled, intact)
  claim doubt.is_open(filled) == has_free_alternative(orphan, intact, files, recordings)
}

spec fn is_kept(pair: Pair, certain: [Pair], all: [Doubt], open: [Doubt]) -> Bool {
  certain.has(pair) or (is_doubted(pair, all) and not is_doubted(pair, open))
}

spec fn are_kept_places(
  filled: Set<Place>,
  certain: [Pair],
  all: [Doubt],
  open: [Doubt],
  files: Archive,
) -> Bool {
  every place: Place {
    filled.has(place) == any pair: Pair {
      is_kept(pair, certain, all, open)
        and pair.recording == place.recording
        and files.slot_of(pair.companion) == place.slot
    }
  }
}

// A doubt is closed only if it has no free alternative, and open only if one in its folder has.
spec fn is_settled(
  all: [Doubt],
  open: [Doubt],
  filled: Set<Place>,
  certain: [Pair],
  files: Archive,
) -> Bool {
  are_kept_places(filled, certain, all, open, files)
    and (every doubt in all { open.has(doubt) or not doubt.is_open(filled) })
    and every doubt in open {
      all.has(doubt) and any cause in open {
        cause.is_open(filled)
          and (cause.siblings == doubt.siblings
            or cause.siblings.0 == files.folder_of(doubt.pair.companion))
      }
    }
}

proof fn doubts_are_settled(
  all: [Doubt],
  open: [Doubt],
  aside: [Pair],
  filled: Set<Place>,
  certain: [Pair],
  intact: [Pair],
  guessed: [Pair],
  orphans: [Orphan],
  files: Archive,
  recordings: Catalog,
) {
  require orphans.all_distinct(orphan => orphan.companion)
  require are_doubts_of(all, guessed, orphans, files, recordings)
  require is_settled(all, open, filled, certain, files)
  require every pair: Pair { aside.has(pair) == is_doubted(pair, open) }
  require every pair: Pair { intact.has(pair) == is_kept(pair, certain, all, open) }
  claim every pair in aside { guessed.has(pair) }
  claim every pair in guessed {
    aside.has(pair) or hides_nothing(pair, intact, orphans, files, recordings)
  }

  claim every pair in aside { has_cause(pair, aside, intact, orphans, files, recordings) }

  prove every doubt in all {
    every orphan in orphans {
      if orphan.companion == doubt.pair.companion {
        doubt.is_open(filled) == has_free_alternative(orphan, intact, files, recordings)
          and doubt.siblings.0 == files.folder_of(orphan.companion)
          and not is_firm(doubt.pair.recording, orphan, files, recordings)
      }
    }
  } by {
    open_means_free(doubt, orphan, filled, intact, files, recordings)
  }
}
