import ./amount { Amount, Unit }
import ./book { Book }
import ./fraction
import ./reader { Source }

// To keep tests short, "; " also ends a line.
pub fn as_lines(text: Str) -> Text { text.replace("; ", "\n") }

// Reads a file named "in".
pub fn book_of(text: Str) -> Book {
  reader.read([Source { name: "in", contents: copy as_lines(text).bytes }])
}

pub fn amount_of(numerator: Int, denominator: Int, unit: Unit) -> Amount {
  Amount(fraction.ratio(numerator, denominator), unit)
}
