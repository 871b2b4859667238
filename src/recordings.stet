// What the survey knows about a recording, which it never opens.
import ./locations { Location }

// A symbolic link isn't followed, so it has no size.
pub data Recording { at: Location, stem: Text, size: Int? }
