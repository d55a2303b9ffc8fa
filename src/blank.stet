// Whether a text gives its reader anything to see.
import unicode

// Invisible characters are fine among others, since many scripts and emoji need their joiners.
pub fn is_blank(text: Str) -> Bool { unicode.trim_where(text, is_invisible).is_empty() }

const empty_braille_cell: Char = '\u{2800}'

fn is_invisible(c: Char) -> Bool {
  c.is_space()
    or unicode.is_default_ignorable(c)
    or unicode.category(c) is :control | :format
    or c == empty_braille_cell
}
