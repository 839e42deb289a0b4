// The text that comes from outside. All of it is repeated in lines that other people read, so
// nothing in it may start a line or pass for the space or comma between two names.

// Names a person, a case or a parcel.
pub type Name = Text where is_name(it), "must be 1 to 64 ASCII letters, digits, - _ . or '"

fn is_name(text: Str) -> Bool {
  1 <= text.size <= 64
    and text.bytes.all(c => c is 'a'..='z' | 'A'..='Z' | '0'..='9' | '-' | '_' | '.' | '\'')
}

// A title, or the words of a motion.
pub type Wording = Text where is_wording(it), "must be 1 to 2000 bytes of text on one line"

fn is_wording(text: Str) -> Bool {
  1 <= text.size <= 2_000 and not text.chars.any(c => c.is_unsafe_to_print())
}
