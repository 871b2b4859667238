// The terms in which it's proved that the search for contenders misses none.
part of fitting

spec fn are_variants(
  variants: [CountedName],
  counted_names: [CountedName],
  guides: [Guide],
) -> Bool {
  (every counted in counted_names { variants.has(counted) }) and every guide in guides {
    every counted in counted_names {
      if with_number(counted, guide.expected.number) returns shifted { variants.has(shifted) }
    }
  }
}

pub spec fn Inquiry.is_complete(self) -> Bool {
  @counted_names.size > 0 and are_variants(@variants, @counted_names, @guides)
}

pub spec fn Context.is_ready(self, inquiry: Inquiry) -> Bool {
  inquiry.is_complete()
    and inquiry.orphan.is_counted_in(inquiry.size_counts, @recordings)
    and @recordings.covers(@files.recordings)
}

spec fn Inquiry.is_guided_to(self, recording: Size) -> Bool {
  any guide in @guides { guide.recordings.has(recording) }
}

// These are always weighed, so they need no ceiling.
spec fn Context.is_singled_out(self, inquiry: Inquiry, recording: Size) -> Bool {
  inquiry.is_guided_to(recording)
    or inquiry.orphan.set_aside_from.has(recording)
    or inquiry.orphan.is_size_lead(@recordings, recording)
}

// The most that each clue adds to the recording comes to at least this many points.
spec fn Context.may_reach(self, inquiry: Inquiry, recording: Size, points: Int) -> Bool {
  @files.recordings.get(recording) is some(file)
    and file.size is some(bytes)
    and @recordings.titles.get(recording) is some(title)
    and any counted in inquiry.variants {
      points
        <= counted.ceiling(title, @recordings, @habits)
          + inquiry.orphan.size_ceiling(bytes)
          + neighbors.most_in(file.at.folder, @files, inquiry.around)
          + @lineup.rank_ceiling(inquiry.orphan.companion, recording)
    }
}

spec fn Context.has_rare_fragment(self, recording: Size, name: [Fragment]) -> Bool {
  any fragment in name {
    @recordings.holders(fragment.key).size <= 50
      and @recordings.holders(fragment.key).has(recording)
  }
}

// These are sure to be weighed, whatever else fits.
pub spec fn Context.is_lead(self, inquiry: Inquiry, recording: Size) -> Bool {
  @is_singled_out(inquiry, recording)
    or any name in inquiry.orphan.old_names { @has_rare_fragment(recording, name.fragments) }
}
