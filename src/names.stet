// Comparing the names of people, machines and parts, and the words for faults.
import unicode

// Two names have the same key if they differ only in capitals, in spacing, or in characters that
// can't be seen. Letters of two alphabets that look alike still count as different.
pub fn key(name: Str) -> Text {
  var visible = ""
  for character in name.chars {
    if not unicode.is_default_ignorable(character) { visible.push_char(character) }
  }

  unicode.name_key(unicode.words(visible).join(" "))
}
