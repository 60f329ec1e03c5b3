// One word begins another, and one isn't ASCII.
const vocabulary: List<Text> = ["p5", "p53", "z", "μ"]

type Word = Int where 0 <= it < 4

test "each word is counted once for each text that has it" (texts: List<List<Word>>) {
  sorted = texts.map(text => sorted_words(text.map(word => copy vocabulary[word]).join(" ")))
  var queue = WordQueue(sorted)
  for at, word in vocabulary {
    expect queue.remove(word) == texts.count(text => text.has(at))
  }
}
