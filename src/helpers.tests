import ./book { Book }
import ./reader { Source }

// Reads a file named "in". To keep tests short, "; " also ends a line.
pub fn book_of(text: Str) -> Book {
  reader.read([Source { name: "in", contents: copy text.replace("; ", "\n").bytes }])
}
