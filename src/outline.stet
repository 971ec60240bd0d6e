// Splits a file into its sections. A line that can't be read is kept as a mistake, so that the
// reader can report it when its turn comes.
import ./book { Place, Problem }
import ./mistake { Mistake }
import ./syntax { Detail, Heading }

const byte_order_mark = "\u{feff}"

// `strays` are the lines above the first heading.
pub data Outline { strays: List<Entry> = [], sections: List<Section> = [] }

// A heading, and the lines from there to the next heading or the end of the file.
pub data Section { heading: Heading, place: Place, indent: Int, entries: List<Entry> = [] }

// A line that's neither blank nor a heading.
pub data Entry { place: Place, content: Content }
pub type Content = detail(Detail) | mistake(Text)

// Fails if the line couldn't be read.
pub fn Entry.detail(self) -> read Detail {
  match @content {
    :detail(detail) => detail
    :mistake(message) => fail Problem { place: @place, message }
  }
}

pub fn Outline.new(file: Str, contents: [u8]) -> Outline {
  var outline = Outline {}, place = Place { file, line: 0 }
  for bytes in (contents.strip_prefix(byte_order_mark) else contents).split('\n') {
    place.line += 1
    outline.add_line(bytes, place) catch mistake { outline.add(place, :mistake(mistake.message)) }
  }

  outline
}

fn Outline.add_line(edit self, bytes: [u8], place: Place) {
  line = bytes.trim_end().utf8() else fail Mistake { message: "this line isn't UTF-8 text" }
  match syntax.parse_line(line) {
    some(:heading(heading)) =>
      @sections.push(Section { heading, place, indent: syntax.indent_of(line) })
    some(:detail(detail)) => @add(place, :detail(detail))
    none => {}
  }
}

fn Outline.add(edit self, place: Place, take content: Content) {
  edit entries = if @sections.is_empty() { @strays } else { @sections[@sections.size - 1].entries }
  entries.push(Entry { place, content })
}
