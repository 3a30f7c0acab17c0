// Comparing the names of members, and those of breaks.
import unicode

// The page says "You" in place of the reader's own name.
pub const key_of_you = "you"

// Two names are the same if they differ only in their capitals, or in what draws nothing.
pub fn name_key(name: Str) -> Text {
  unicode.name_key(unicode.split_where(name, is_unseen).join(""))
}

fn is_unseen(c: Char) -> Bool {
  // Unicode's classes leave out the Braille blank, the anchors for notes and objects, and music's
  // empty notehead.
  is_blank_sign = c is '\u{2800}' | '\u{fff9}'..='\u{fffc}' | '\u{1d159}'
  is_blank_sign
    or c.is_space()
    or unicode.is_default_ignorable(c)
    or unicode.category(c) is :control
}
