test "a letter of any right-to-left script is known, and no other is taken for one" {
  // Hebrew, Arabic, Syriac, Thaana, N'Ko, a Hebrew and an Arabic presentation form, and Adlam.
  expect "\u{5d0}\u{627}\u{710}\u{780}\u{7ca}\u{fb2a}\u{fefb}\u{1e900}".chars.all(is_letter)

  // The last five are a Hebrew accent, two Arabic figures, an Arabic comma and a byte order mark.
  expect not is_in("Zoë Πειραιάς 李 €1\u{5b4}\u{663}\u{6f3}\u{60c}\u{feff}")
}
