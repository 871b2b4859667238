import ./helpers { archive_of }
import ./survey { take_survey }

fn plan_of(listing: Str) -> Text {
  files = archive_of(listing)
  render(files, take_survey(files).verdicts)
}

test "a plan has each proposal and each recording to listen to, and nothing else" {
  // Each case has a folder of its own, so that no neighbor settles it.
  listing = """
    a/duga.txt
    x/Duga.mp3
    b/janjon.txt
    x/janjon.mp3
    y/janjon.mp3
    c/kaira.txt
    g/kaira.txt
    x/kaira.mp3
    d/lamban.txt
    x/lamban.mp3
    x/lamban.txt
    e/tara kela.txt
    x/tara kita.mp3
    h/tutu jara.txt
    i/tutu.txt
    x/tutu jara.mp3
    f/yiri.txt
    x/yiri.mp3
    x/yiri.txt
    y/yiri kita.mp3
    j/sori.txt
    j/Sori 1998.mp3
    """
  expect plan_of(listing) == """
    yes\ta/duga.txt\tx/Duga.mp3
    ?\tb/janjon.txt\tx/janjon.mp3
    ?\tb/janjon.txt\ty/janjon.mp3
    ?\tc/kaira.txt\tx/kaira.mp3
    ?\te/tara kela.txt\tx/tara kita.mp3
    ?\tf/yiri.txt\ty/yiri kita.mp3
    ?\tg/kaira.txt\tx/kaira.mp3
    yes\th/tutu jara.txt\tx/tutu jara.mp3

    """
}

test "a plan is in the byte order of whole paths, and escapes them as the report does" {
  latin = system.decode_file_name([0xe9])
  folders = ["\u{d55c}", latin, "a", "a b", "a\\", "a\t", "Z"]
  listing = folders.map(folder => "{folder}/duga.mp3").join("\n") + "\nb\t/duga.txt"
  expect plan_of(listing)
    == ["Z", `a\x09`, "a b", "a", `a\\`, `\xe9`, "\u{d55c}"]
      .map(folder => "?\tb\\x09/duga.txt\t{folder}/duga.mp3\n")
      .join("")

  expect plan_of("a/duga.txt\na b/kaira.txt\nx/duga.mp3\ny/kaira.mp3")
    == "yes\ta b/kaira.txt\ty/kaira.mp3\nyes\ta/duga.txt\tx/duga.mp3\n"
}

fn request(companion: Str, recording: Str) -> Request { Request { companion, recording } }

test "only the yes lines count, in any case and with any line ending" {
  lines = [
    "{each("yes", "YES", "yEs")}\tb.txt\tx/b.mp3",
    "",
    "?\tc.txt\tx/c.mp3",
    " \t\t",
    "{each("no", "No")}\td.txt\tx/d.mp3",
    "yes\t a é.txt\tx/a.mp3",
  ]
  ending = each("\n", "\r\n")
  text = "{each("", "\u{feff}")}{lines.join(ending)}{each("", ending)}"
  expect parse(text) == [request("b.txt", "x/b.mp3"), request(" a é.txt", "x/a.mp3")]
}

test "a plan may be saved as UTF-16" {
  units = "\u{feff}yes\té.txt\tx.mp3\r\n".char_list().map(char => u16(Int(char)))
  is_little = each(true, false)
  bytes =
    units.flat_map(unit => copy (if is_little { unit.le_bytes() } else { unit.be_bytes() })[..])
  expect parse(bytes) == [request("é.txt", "x.mp3")]
}

test "a repeated line counts once, however it's written" {
  expect parse("yes\ta\tx\nyes\tb\tx\nYES\t\\x61\tx\nyes\ta\ty\n")
    == [request("a", "x"), request("b", "x"), request("a", "y")]
}

test "any other line is refused by its number" {
  line = each(
    "maybe\ta\tx",
    "y\ta\tx",
    "\ta\tx",
    "yes a x",
    "yes\ta",
    "yes\ta\tx\ty",
    "yes\t\tx",
    "yes\ta\t",
    "no\ta",
    "# a remark",
  )
  expect parse("yes\ta\tx\r\n\r\n{line}\nmaybe\n") fails BadLine { number: 3 }
}

test "a backslash that begins no escape stands for itself" {
  path = each(`box\one.txt`, `a\xg1`, `a\x1`, `a\x+1`, `a\`)
  expect parse("yes\t{path}\tx") == [request(path, "x")]
}

const awkward_bytes: [u8] = ['\\', 'x', '4', '\t', '\n', '\r', ' ', 0xc3, 0xa9, 0xf4, 0x8f, 0xbb]

test "any path reads back from its line" (picks: List<u8>, is_awkward: Bool) {
  bytes = picks.map(pick => {
    if is_awkward { awkward_bytes[Int(pick) % awkward_bytes.size] } else { pick }
  })

  path = system.decode_file_name(bytes)
  wanted = request("{path}t", "3{path}")
  expect parse(Line { mark: :yes, request: wanted }.text()) == [wanted]
}

test "any bytes are read as a plan, or refused" (bytes: List<u8>) {
  _ = parse(concat(["yes\ta\t", bytes])) catch BadLine(_) { [] }
}
