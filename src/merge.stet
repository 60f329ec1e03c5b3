// Reads the lines of several sorted texts as if they were one, in byte order. It only borrows the
// texts, since a table of their lines could take more memory than a full shard has.

// A text's next line, and all that follows it.
data Cursor { line: Str, rest: Str }

fn is_before(a: Cursor, b: Cursor) -> Bool { a.line < b.line }

// It's none at the end of the text.
fn cursor_at(text: Str) -> Cursor? {
  (line, rest) = text.cut('\n')
  Cursor { line, rest: try rest }
}

pub type Merge { cursors: Heap<Cursor> }

pub fn Merge.new() -> Merge { Merge { cursors: Heap() } }

// Its lines have to be in byte order, each with a newline after it.
pub fn Merge.add(edit self, text: Str) {
  from text

  if cursor_at(text) is some(cursor) { @cursors.push(cursor, is_before) }
}

// Removes the first line, and returns it.
pub fn Merge.pop(edit self) -> Str? {
  first = try @cursors.peek()
  if cursor_at(first.rest) is some(next) {
    @cursors.replace_first(next, is_before).line
  } else {
    @cursors.pop(is_before)?.line
  }
}

// Removes every copy of this line, and counts them. All earlier lines have to be gone.
pub fn Merge.pop_all(edit self, line: Str) -> Size {
  var count: Size = 0
  while @cursors.peek() is some(first) and first.line == line {
    _ = @pop()
    count += 1
  }

  count
}

// The text's distinct words, in byte order, each on a line.
pub fn sorted_words(text: Str) -> Text {
  var words = text.words().list().sorted(), sorted = ""
  words.dedup()
  for word in words { sorted.add("{word}\n") }
  sorted
}
