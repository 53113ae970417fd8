// The names of things. Each has one spelling, so that names can be compared and used as keys.

const max_name_size = 40

fn is_name(text: Str) -> Bool {
  1 <= text.size <= max_name_size and text.bytes.all(c => c is 'a'..='z' | '0'..='9' | '-')
}

// What the operator calls a lot or an airline.
pub type Name = Text where is_name(it), "must be 1 to 40 lower-case letters, digits or hyphens"
