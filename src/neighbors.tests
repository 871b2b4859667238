import ./helpers { outcome }

test "a recording is looked for where its nearest neighbors went" {
  expect outcome("""
    a/duga 2.txt
    a/duga 9.txt
    a/duga 10.txt
    x/duga 2.mp3
    x/duga 9.mp3
    y/duga 9.mp3
    """)
    .contains("a/duga 9.txt -> x/duga 9.mp3")
}

test "neighbors that went separate ways leave a tie" {
  expect outcome(
    "a/duga.txt\na/kaira.txt\na/yiri.txt\nx/duga.mp3\nx/kaira.mp3\ny/kaira.mp3\ny/yiri.mp3"
  ).contains("a/kaira.txt ties x/kaira.mp3 | y/kaira.mp3")
}

test "neighbors don't win a sequel over the very name" {
  expect outcome(
    "a/bala.txt\na/duga.txt\na/yiri.txt\nx/bala.mp3\nx/duga 2.mp3\nx/yiri.mp3\ny/duga.mp3"
  ).contains("a/duga.txt ties x/duga 2.mp3 | y/duga.mp3")
}

test "neighbors pick one out of a crowd of namesakes" {
  var listing = "a/REC001.txt\na/yiri.txt\n7/yiri.mp3"
  for n in 0..60 { listing.add("\n{n}/REC001.mp3") }
  expect outcome(listing).starts_with("a/REC001.txt maybe 7/REC001.mp3")
  expect outcome("{listing}\na/duga.txt\n7/duga.mp3").starts_with("a/REC001.txt -> 7/REC001.mp3")
}
