// The rules and the mutations both go by `key`, so no proof would notice a mistake in it.
import random

const gaps: List<Text> = [" ", "  ", "\t", "\n", "\u{a0}", "\u{2009}", "\u{3000}", "\u{2800}"]

const unseen: List<Text> = [
  "",
  "\u{ad}",
  "\u{200b}",
  "\u{200d}",
  "\u{200e}",
  "\u{2060}",
  "\u{feff}",
  "\u{7f}",
  "\u{fffc}",
]

const words: List<Text> = [
  "ida", "brandt", "idabrandt", "bo", "bö", "l20", "l2", "0", "pim", "pím", "pịm", "pem", "pėm",
]

fn one_of(edit rng: random.Rng, choices: [Text]) -> Text { choices[rng.below(choices.size)] }

fn some_words(edit rng: random.Rng) -> List<Text> {
  List.filled_by(1 + rng.below(2), _ => one_of(edit rng, words))
}

// An accent may be typed apart from its letter, and an i with its dot or without.
fn typed_letter(edit rng: random.Rng, letter: Char) -> Text {
  plain = unicode.nfd("{letter}")
  chosen = if plain.starts_with("i") {
    plain.replace("i", one_of(edit rng, ["i", "I", "ı", "İ"]))
  } else {
    if rng.below(2) == 0 { unicode.upper(plain) } else { plain }
  }

  if rng.below(2) == 0 { unicode.nfc(chosen) } else { chosen }
}

// One of the many ways to type these words.
fn typed(edit rng: random.Rng, name: [Text]) -> Text {
  var text = ""
  for i, word in name {
    if i > 0 or rng.below(2) == 0 { text.add(one_of(edit rng, gaps)) }
    for letter in word.chars {
      text.add(typed_letter(edit rng, letter))
      text.add(one_of(edit rng, unseen))
    }
  }

  text + if rng.below(2) == 0 { one_of(edit rng, gaps) } else { "" }
}

test "two names have the same key just when they have the same words" (seed: u64) {
  var rng = random.new(seed)
  (first, second) = (some_words(edit rng), some_words(edit rng))
  expect key(typed(edit rng, first)) == key(typed(edit rng, first))
  expect (key(typed(edit rng, first)) == key(typed(edit rng, second))) == (first == second)
}

test "no letter of any alphabet has another key as a capital" {
  ranges = unicode.property_ranges("Cased") else panic("that's a Unicode property")
  for range in ranges.chunks(2) {
    for code in range[0]..=range[1] {
      letter: Text = "{Char.of(code) else panic("it's a character")}"
      expect key(unicode.upper(letter)) == key(letter) and key(unicode.lower(letter)) == key(letter)
    }
  }
}
