// The sizes of text in the picture, in pixels.
import unicode

pub const gene_size = 12
pub const ancestor_size = 12
pub const species_size = 14

// The viewer picks the font, so this is a generous guess for a sans-serif one.
pub fn width(text: Str, font_size: Size) -> Size {
  var hundredths = 0
  for letter in text.chars { hundredths += letter_width(letter) }
  (hundredths * font_size).ceil_div(100)
}

// In hundredths of the font's size. None is less than Arial's, whether plain or bold and italic.
fn letter_width(letter: Char) -> Int {
  match letter {
    ' ' | '.' | ',' | ':' | '|' | 'i' | 'j' | 'l' | 'I' | 'f' | 't' => 36
    'm' | 'w' | 'M' | 'W' | '%' => 100
    '@' => 102
    'A'..='Z' | '&' => 78
    '!'..='~' => 62
    'æ' | 'œ' | 'ω' | 'ώ' | 'т' | 'ф' | 'ш' | 'щ' | 'ы' | 'ю' | 'љ' | 'њ' => 100

    // The rest of the common Latin, Greek and Cyrillic letters. Щ is wider than the font's size.
    '\u{a0}'..='ſ' | 'Ά'..='ώ' | 'Ѐ'..='џ' => if unicode.is_lower(letter) { 78 } else { 115 }
    else => unmeasured_width(letter)
  }
}

// Any font may have to supply these, so they get more room than nearly all of them need.
fn unmeasured_width(letter: Char) -> Int {
  match unicode.char_width(letter) {
    0 => 0    // An accent, which sits on the letter before it.
    2 => 156  // An East Asian letter or an emoji, whose width hardly varies.
    else => 175
  }
}
