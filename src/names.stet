// Comparing the names of people, machines and parts, and the words for faults.
import unicode

// Two names have the same key if they differ only in capitals, in spacing, or in characters that
// can't be seen. Letters of two alphabets that look alike still count as different.
pub fn key(name: Str) -> Text {
  var visible = ""
  for character in name.chars {
    if not unicode.is_default_ignorable(character) { visible.push_char(character) }
  }

  with_one_i(unicode.name_key(unicode.words(visible).join(" ")))
}

const dot_above = '\u{307}'

// Turkish pairs I with ı and İ with i, where other languages pair I with i. So all four count as
// one letter. In lower case, İ is an i with a second dot, which may follow another accent.
fn with_one_i(lower_case: Str) -> Text {
  var text = "", is_on_i = false
  for character in unicode.nfd(lower_case).chars {
    if unicode.mark_category(character) is none { is_on_i = character is 'i' | 'ı' }
    if character == 'ı' {
      text.push('i')
    } else if not (is_on_i and character == dot_above) {
      text.push_char(character)
    }
  }

  text
}
