fn items(text: Str) -> List<Text> { text.words().map(word => "{word}") }

expect longest(items("we should ship"), items("should ship today")) == 2
expect longest(items("no no no"), items("no no")) == 2
expect longest(items("a b a b a"), items("a b a c")) == 3
expect longest(items("we should ship"), items("we should wait")) == 0
expect longest(items("we"), []) == 0 and longest([], items("we")) == 0
