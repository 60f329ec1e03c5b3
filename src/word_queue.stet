// Counts how many of some texts have each word, one word at a time, in byte order. It merges the
// texts, since a table of their words could take more memory than a full shard has.

// The text's distinct words, in byte order, with a space after each.
pub fn sorted_words(text: Str) -> Text {
  var words = text.words().list().sorted(), sorted = ""
  words.dedup()
  for word in words { sorted.add("{word} ") }
  sorted
}

// A text's next word, and all that follows it.
data Cursor { word: Str, rest: Str }

// It's none at the end of the text.
fn cursor_at(text: Str) -> Cursor? {
  (word, rest) = text.cut(' ')
  Cursor { word, rest: try rest }
}

fn is_before(a: Cursor, b: Cursor) -> Bool { a.word < b.word }

pub type WordQueue { cursors: Heap<Cursor> }

// Each text has to come from `sorted_words`.
pub fn WordQueue.new(texts: [Text]) -> WordQueue {
  WordQueue { cursors: Heap.of(texts.filter_map(text => cursor_at(text)), is_before) }
}

// Returns how many of the texts have the word. All of their earlier words have to be gone.
pub fn WordQueue.remove(edit self, word: Str) -> Size {
  var count: Size = 0
  while @cursors.peek() is some(first) and first.word == word {
    count += 1
    if cursor_at(first.rest) is some(next) {
      @cursors.replace_first(next, is_before)
    } else {
      @cursors.pop(is_before)
    }
  }

  count
}
