// One word begins another, and one isn't ASCII.
const vocabulary: List<Text> = ["p5", "p53", "z", "μ"]

type Word = Int where 0 <= it < 4

test "each word is counted once for each text that has it" (texts: List<List<Word>>) {
  sorted = texts.map(text => sorted_words(text.map(word => copy vocabulary[word]).join(" ")))
  var merged = Merge()
  for text in sorted { merged.add(text) }
  for at, word in vocabulary {
    expect merged.pop_all(word) == texts.count(text => text.has(at))
  }
}

test "every line comes out once, in byte order" (texts: List<List<Word>>) {
  sorted = texts.map(text => text.sorted().map(word => "{vocabulary[word]}\n").join(""))
  var merged = Merge()
  for text in sorted { merged.add(text) }
  for word in texts.flatten().sorted() { expect merged.pop() == vocabulary[word] }
  expect merged.pop() is none
}
