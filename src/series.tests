import ./helpers { outcome }

test "one piece's new number doesn't hide another piece of the very name" {
  expect outcome("a/duga 1.txt = 5000 bytes\na/kaira 2.txt\nx/vautour 5.mp3 = 5000\nx/kaira 2.mp3")
    == "a/duga 1.txt -> x/vautour 5.mp3\na/kaira 2.txt -> x/kaira 2.mp3"
}
