import ./helpers { outcome }

const readme: [u8] = embed "../README.md"

fn listed_extensions() -> Set<Text> {
  line = readme.split('\n').first_where(one => one.starts_with("**Recordings' extensions**"))
    else panic("README.md has no list")
  Set.of(line.utf8_lossy().words().filter_map(word => {
    copy (try word.strip_prefix(".")).trim_end_chars(ascii_set(",."))
  }))
}

test "the recordings are just those that README.md lists, and each keeps its companions" {
  for extension in listed_extensions() {
    for written in [extension, extension.upper_ascii()] {
      expect outcome("a/Duga.{written}\na/Duga.txt\na/Duga.fr.srt\nx/Duga.mp3") == ""
    }
  }

  expect listed_extensions() == recording_extensions
}
