test "a name is kept without its tags, with them, and as its partner may have it" {
  expect strip_tags("a (1).fr.notes").name == CompanionName {
    untagged: "a (1",
    tagged: ["a (1).fr.notes", "a (1).fr"],
    partner_stems: ["a (1).fr.notes", "a (1).fr", "a (1)", "a (1"],
  }
}

test "an inner tag takes the separators after it, or only its own brackets" {
  expect strip_inner_tags("[notes] duga fr (2)") == InnerTags {
    tags: [:kind(:notes), :language("fr")],
    rest: "[duga 2)",
    rest_with_brackets: "duga (2)",
  }
}
