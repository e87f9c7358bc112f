// Decides which tokens count as the same word.

import unicode

import ./rules { family_of, is_listed, is_only_punctuation, key_of }

// What words are compared by: the position of a word's family, or the word's name if it has none.
pub type WordKey = family(Size) | word(Text)

// `positions` says which family each word belongs to, by its name. Only claims read `families`,
// which isn't a ProofOnly because proofs need to know that its sizes are limited.
pub type FamilyIndex { positions: Map<Text, Size>, pub readonly families: [List<Text>] }

pub fn FamilyIndex.new(families: [List<Text>]) -> FamilyIndex {
  claim result.families == families and result.is_sound()

  var positions = Map<Text, Size>()
  for position, family in families {
    invariant every other: Text {
      positions.get(other) == family_of(other, families[..position])
    }

    for done, word in family {
      invariant every other: Text {
        if family_of(other, families[..position]) is some(earlier) {
          positions.get(other) == earlier
        } else if not is_only_punctuation(other) and is_listed(other, family[..done]) {
          positions.get(other) == position
        } else {
          not positions.has(other)
        }
      }

      name = name_of(word)
      if not is_punctuation(name) and not positions.has(name) { positions[name] = position }
    }
  }

  FamilyIndex { positions, families }
}

pub fn FamilyIndex.key(self, word: Str) -> WordKey {
  claim if @is_sound() { result == key_of(word, @families) }

  name = name_of(word)
  if @positions.get(name) is some(position) { :family(position) } else { :word(name) }
}

// Returns a word's name, which is the same whatever its case and however it was typed.
pub fn name_of(word: Str) -> Text {
  if word.is_ascii() { return unicode.name_key(word) }

  // This has to come first, or an invisible character would keep an accent from its letter.
  var plain = ""
  for c in word.chars {
    if not unicode.is_default_ignorable(c) { plain.push_char(plain_form(c)) }
  }

  unicode.name_key(plain)
}

// Returns the ASCII character for a curly apostrophe or a full-width form, and any other as it is.
fn plain_form(c: Char) -> Char {
  match c {
    '’' => '\''
    '\u{FF01}'..='\u{FF5E}' => Char(u8(Int(c) - 0xFF01 + 0x21))
    else => c
  }
}

// Many tokenizers keep commas and dashes as tokens, and nobody wants a folder named ",".
pub fn is_punctuation(token: Str) -> Bool {
  claim result == is_only_punctuation(token)

  not token.chars.any(c => is_letter_or_numeral(unicode.category(c)))
}

// Numerals include Ⅶ, 〇 and ½, which aren't digits.
fn is_letter_or_numeral(category: unicode.Category) -> Bool {
  category is :uppercase_letter | :lowercase_letter | :titlecase_letter | :modifier_letter
    | :other_letter | :decimal_number | :letter_number | :other_number
}

// As a claim on the type, this would stop an importer from proving `must not panic`, since it calls
// into `unicode`. So the claims that need it have it as a condition.
pub spec fn FamilyIndex.is_sound(self) -> Bool {
  every name: Text { @positions.get(name) == family_of(name, @families) }
}
