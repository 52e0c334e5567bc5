// The stall's folder, which holds the book and her prep lists.
import io
import json
import ./book { Book }
import ./prep_list { PrepList }

// Creates the folder if it's missing. While the lock is held, no other copy of the program can open
// the folder, and so overwrite what this one saves.
pub fn open(folder: Path) -> io.Lock {
  claim if succeeds { io.lock(shared: false) returned _ }

  io.make_folders(folder)
  io.lock("{folder}/", 0s)
}

// A folder with no book gives an empty one, but a damaged book is a failure.
pub fn load(folder: Path) -> Book {
  saved = io.read("{folder}/sheet.json") catch io.Error { reason: :missing, .. } { return Book {} }
  json.decode_saved<Book>(saved)
}

pub fn to_json(book: Book) -> Text { json.pretty(json.encode(book)) }

pub fn save(folder: Path, book: Book) { io.save("{folder}/sheet.json", to_json(book)) }

// Replaces any earlier list for that day, and returns the file's name.
pub fn save_list(folder: Path, list: PrepList) -> Text {
  name = "prep-{list.date}.txt"
  io.save("{folder}/{name}", list.to_text())
  name
}
