// Where a file is in the archive.

// `folder` is relative to the top of the archive, which is "".
pub data Location { folder: Text, name: Text }

pub fn Location.of(path: Str) -> Location {
  match path.cut_last('/') {
    (folder, some(name)) => Location { folder, name }
    (name, none) => Location { folder: "", name }
  }
}

pub fn Location.path(self) -> Text {
  if @folder.is_empty() { @name } else { "{@folder}/{@name}" }
}
