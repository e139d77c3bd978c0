// The sizes of text in the picture, in pixels.
import unicode

pub const gene_size = 12
pub const ancestor_size = 12
pub const species_size = 14

// The viewer picks the font, so this is a generous guess for a sans-serif one.
pub fn width(text: Str, font_size: Size) -> Size {
  var hundredths = 0
  for letter in text.chars { hundredths += letter_width(letter) }
  (hundredths * font_size).ceil_div(100)
}

// In hundredths of the font's size. None is less than Arial's, whether plain or bold and italic.
fn letter_width(letter: Char) -> Int {
  match letter {
    ' ' | '.' | ',' | ':' | '|' | 'i' | 'j' | 'l' | 'I' | 'f' | 't' => 36
    'm' | 'w' | 'M' | 'W' | '%' => 100
    '@' => 102
    'A'..='Z' | '&' => 78
    '!'..='~' => 62
    'æ' | 'ǽ' | 'œ' | 'ω' | 'ώ' | 'т' | 'ф' | 'ш' | 'щ' | 'ы' | 'ю' | 'љ' | 'њ' => 100

    // Capitals and signs such as Щ and № can be wider than the font's size.
    else => if unicode.char_width(letter) == 1 and not unicode.is_lower(letter) {
      115
    } else {
      78 * unicode.char_width(letter)
    }
  }
}
