// The names of things. Each has one spelling, so that names can be compared and used as keys.
import unicode

const max_name_size = 40
const max_plate_chars = 16

fn is_name(text: Str) -> Bool {
  1 <= text.size <= max_name_size and text.bytes.all(c => c is 'a'..='z' | '0'..='9' | '-')
}

// What the operator calls a lot or an airline.
pub type Name = Text where is_name(it), "must be 1 to 40 lower-case letters, digits or hyphens"

// A number plate, in upper case and without spaces, hyphens or dots.
pub type Plate { letters: Text }

pub Plate is Shown {
  fn text(self) -> Text { @letters }
}

pub Plate is FromText {
  misfit = "must be a plate of 1 to 16 letters and digits"
  fn read(text: Str) -> Plate? {
    var letters = ""
    for c in unicode.nfkc(text).chars {
      if c is ' ' | '-' | '.' { continue }
      if not (unicode.is_letter(c) or c.is_digit()) { return none }

      // Upper case alone would keep ß and ẞ apart. Folding makes both ß.
      letters.push_char(unicode.upper_char(unicode.fold_char(c)))
    }

    // Letters that a space kept apart may now join, as the parts of a Korean syllable do.
    letters = unicode.nfkc(letters)
    if 1 <= letters.char_count() <= max_plate_chars { Plate { letters } } else { none }
  }
}

expect Plate.read("mö-ab 12")?.text() == "MÖAB12"
expect Plate.read(each("", " - ", "A/1", "A2345678901234567")) is none
