// What a motion is for, which its first word says.
must not panic

pub type Kind = approve | deny

// The first word ends at a space or a comma, and may have any mix of capitals.
pub fn of_wording(wording: Str) -> Kind? {
  first_word = wording.cut(' ').0.cut(',').0
  Kind.from_name(first_word.lower_ascii())
}
