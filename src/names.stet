// Comparing the names of people, machines and parts, and the words for faults.
import unicode

// Two names have the same key if they differ only in capitals, in spacing, or in characters that
// can't be seen. Letters of two alphabets that look alike still count as different.
pub fn key(name: Str) -> Text {
  var visible = ""
  for character in name.chars {
    if character.is_space() or is_blank_cell(character) {
      visible.push(' ')
    } else if not is_unseen(character) {
      visible.push_char(character)
    }
  }

  with_one_i(unicode.name_key(unicode.words(visible).join(" ")))
}

// Braille and music each have a symbol that's drawn as a space.
fn is_blank_cell(character: Char) -> Bool { character is '\u{2800}' | '\u{1d159}' }

// Unicode's list leaves out the controls, and the marks for annotations and embedded objects.
fn is_unseen(character: Char) -> Bool {
  unicode.is_default_ignorable(character)
    or unicode.category(character) is :control
    or character is '\u{fff9}'..='\u{fffc}'
}

const dot_above = '\u{307}'

// Turkish pairs I with ı and İ with i, where other languages pair I with i. So all four count as
// one letter. In lower case, İ is an i with a second dot, which may follow another accent.
fn with_one_i(take lower_case: Text) -> Text {
  if not lower_case.contains("ı") and not lower_case.contains("{dot_above}") { return lower_case }

  var text = "", is_on_i = false
  for character in unicode.nfd(lower_case).chars {
    if unicode.mark_category(character) is none { is_on_i = character is 'i' | 'ı' }
    if character == 'ı' {
      text.push('i')
    } else if not (is_on_i and character == dot_above) {
      text.push_char(character)
    }
  }

  unicode.nfc(text)
}

// Whether two people, or two machines, could be taken for each other on a screen.
pub fn are_alike(first: Str, second: Str) -> Bool {
  if has_doubtful_gap(first) or has_doubtful_gap(second) {
    key(first).replace(" ", "") == key(second).replace(" ", "")
  } else {
    key(first) == key(second)
  }
}

// A thin space, a Korean filler or a blank cell may look like a space or like nothing, by the font.
fn has_doubtful_gap(name: Str) -> Bool {
  name.chars.list().any(it => {
    it is '\u{2006}' | '\u{2009}' | '\u{200a}' | '\u{202f}'
      or it is '\u{115f}' | '\u{1160}' | '\u{3164}' | '\u{ffa0}'
      or is_blank_cell(it)
  })
}

// Whether it has one of Unicode's Bidi_Control characters, which can draw its letters in any order.
pub fn sets_direction(name: Str) -> Bool {
  name.chars.list().any(it => {
    it is '\u{61c}' | '\u{200e}' | '\u{200f}' | '\u{202a}'..='\u{202e}' | '\u{2066}'..='\u{2069}'
  })
}

pub const direction_refusal =
  "That name has a hidden character that changes the direction of text. Type it again without that."
