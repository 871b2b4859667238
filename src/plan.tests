import ./helpers { archive_of }
import ./survey { take_survey }

fn plan_of(listing: Str) -> Text {
  files = archive_of(listing)
  render(files, take_survey(files).verdicts)
}

test "a plan has each proposal and each recording to listen to, and nothing else" {
  // Each case has a folder of its own, so that no neighbor settles it.
  listing = """
    a/duga.txt
    x/Duga.mp3
    b/janjon.txt
    x/janjon.mp3
    y/janjon.mp3
    c/kaira.txt
    g/kaira.txt
    x/kaira.mp3
    d/lamban.txt
    x/lamban.mp3
    x/lamban.txt
    e/tara kela.txt
    x/tara kita.mp3
    h/tutu jara.txt
    i/tutu.txt
    x/tutu jara.mp3
    f/yiri.txt
    x/yiri.mp3
    x/yiri.txt
    y/yiri kita.mp3
    j/sori.txt
    j/Sori 1998.mp3
    """
  expect plan_of(listing) == """
    yes\ta/duga.txt\tx/Duga.mp3
    ?\tb/janjon.txt\tx/janjon.mp3
    ?\tb/janjon.txt\ty/janjon.mp3
    ?\tc/kaira.txt\tx/kaira.mp3
    ?\te/tara kela.txt\tx/tara kita.mp3
    ?\tf/yiri.txt\ty/yiri kita.mp3
    ?\tg/kaira.txt\tx/kaira.mp3
    yes\th/tutu jara.txt\tx/tutu jara.mp3

    """
}

test "a plan is in the byte order of whole paths, and escapes them as the report does" {
  latin = system.decode_file_name([0xe9])
  folders = ["\u{d55c}", latin, "a", "a b", "a\\", "a\t", "Z"]
  listing = folders.map(folder => "{folder}/duga.mp3").join("\n") + "\nb\t/duga.txt"
  expect plan_of(listing)
    == ["Z", `a\x09`, "a b", "a", `a\\`, `\xe9`, "\u{d55c}"]
      .map(folder => "?\tb\\x09/duga.txt\t{folder}/duga.mp3\n")
      .join("")

  expect plan_of("a/duga.txt\na b/kaira.txt\nx/duga.mp3\ny/kaira.mp3")
    == "yes\ta b/kaira.txt\ty/kaira.mp3\nyes\ta/duga.txt\tx/duga.mp3\n"
}
