// Lets a fixed set of words be written as one text.

pub fn words_of(list: Str) -> Set<Text> { Set.of(list.words().map(word => "{word}")) }
