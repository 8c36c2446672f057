// Knows which characters are written from right to left, which `unicode` has no table of.
//
// They're Unicode's classes of direction R and AL: the letters of the right-to-left blocks, and
// those of their signs that act as letters. The codes here agree with the Bidi_Class of every
// character in Unicode 14.0, apart from the right-to-left mark U+200F, which is never printed. A
// character that's been added to these blocks since then counts as a letter, unless `unicode` says
// it's an accent.
import unicode

pub fn is_in(text: Str) -> Bool { text.chars.any(is_letter) }

fn is_letter(char: Char) -> Bool {
  is_in_block(Int(char))
    and not is_figure_or_sign(Int(char))
    and unicode.category(char) is not :nonspacing_mark
}

table is_in_block(code: Int) -> Bool {
  0x0590..=0x08ff   => true  // Hebrew, Arabic, Syriac, Thaana, N'Ko, Samaritan and Mandaic
  0xfb1d..=0xfdff   => true  // Hebrew presentation forms, and Arabic presentation forms A
  0xfe70..=0xfefe   => true  // Arabic presentation forms B, short of the byte order mark
  0x10800..=0x10fff => true  // Hanifi Rohingya, and old scripts such as Phoenician and Avestan
  0x1e800..=0x1efff => true  // Mende Kikakui, Adlam, Siyaq numbers and Arabic mathematical letters
  else              => false
}

// These are in those blocks, but don't set the direction of the text around them.
table is_figure_or_sign(code: Int) -> Bool {
  0x0600..=0x0607   => true  // Arabic number signs and roots
  0x0609..=0x060a   => true  // Arabic per mille and per ten thousand
  0x060c            => true  // Arabic comma
  0x060e..=0x060f   => true  // Arabic signs for verse
  0x0660..=0x066c   => true  // Arabic digits, percent sign, and decimal and thousands separators
  0x06dd..=0x06de   => true  // Arabic end of ayah, and start of rub el hizb
  0x06e9            => true  // Arabic place of sajdah
  0x06f0..=0x06f9   => true  // Persian and Urdu digits
  0x07f6..=0x07f9   => true  // N'Ko symbols and punctuation
  0x0890..=0x0891   => true  // Arabic pound and piastre marks
  0x08e2            => true  // Arabic disputed end of ayah
  0xfb29            => true  // Hebrew plus sign
  0xfd3e..=0xfd4f   => true  // Ornate parentheses, and Arabic honorifics
  0xfdcf            => true  // An Arabic honorific
  0xfdfd..=0xfdff   => true  // The bismillah, and Arabic honorifics
  0x1091f           => true  // Phoenician word separator
  0x10b39..=0x10b3f => true  // Avestan punctuation
  0x10d30..=0x10d39 => true  // Hanifi Rohingya digits
  0x10e60..=0x10e7e => true  // Rumi figures
  0x1eef0..=0x1eef1 => true  // Arabic mathematical operators
  else              => false
}
