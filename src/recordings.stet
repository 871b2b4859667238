// What the survey knows about a recording, which it never opens.
import ./locations { Location }

// As for a companion, `is_link` says that it's a symbolic link. That isn't followed, so it has no
// size.
pub data Recording { at: Location, stem: Text, is_link: Bool, size: Int? }
  where is_link == (size is none)
