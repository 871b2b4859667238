import ./helpers { outcome }

test "a size that's given both rounded and exactly has to fit exactly" {
  size = "Taille : 12,4 Mo (13 004 512 octets)"
  expect outcome("a/duga 1.txt = {size}\nx/duga 1.mp3 = 13010000\nx/duga 2.mp3 = 13004512")
    == "a/duga 1.txt -> x/duga 2.mp3"
  expect outcome("a/notes.txt = {size}\na/kaira.mp3 = 13010000\nx/duga.mp3 = 13004512")
    == "a/notes.txt -> x/duga.mp3"
}
