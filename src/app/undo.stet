// Changes the book, and takes changes back.
part of app

// Each step keeps a whole book in memory.
const max_undo_steps = 20

// The book before a change, and where she made that change.
type Version { book: Frozen<Book>, screen: Screen, date: Date, row: Size, figure: Figure }

// Every change to the book comes through here. One that's refused changes nothing.
fn App.change(edit self, update: fn(edit Book) fails Refusal) {
  var changed = copy @book.value
  update(edit changed)
  if changed == @book.value { return }

  if @earlier.size == max_undo_steps { _ = @earlier.remove(0) }
  @earlier.push(Version { book: @book, screen: @screen, date: @date(), row: @row, figure: @figure })
  @book = Frozen.of(changed)
  @revision += 1
}

// Drops what's being typed, or else takes back the last change and shows her where that was.
fn App.undo(edit self) {
  claim if (old @typing.text).is_empty() and (old @earlier).last() is some(version) {
    succeeds and identical(@book.value, version.book.value)
  }

  if not @typing.is_empty() { return @typing.discard() }
  version = @earlier.pop() else fail Refusal.nothing_to_undo
  (@book, @screen, @row) = (version.book, version.screen, version.row)
  if @screen == :days { @figure = version.figure }
  @set_date(version.date)
  @revision += 1
  @notice = "Undone."
}
