// Decides which tokens count as the same word.

import unicode

import ./rules { family_of, is_only_punctuation, key_of }

// What words are compared by: the position of a word's family, or the word in lower case if it has
// none.
pub type WordKey = family(Size) | word(Text)

// `positions` says which family each word belongs to. Its words are in lower case.
pub type FamilyIndex {
  positions: Map<Text, Size>,
  pub readonly families: ProofOnly<List<List<Text>>>,
}
  claim every name: Text { @positions.get(name) == family_of(name, @families) }

pub fn FamilyIndex.new(families: [List<Text>]) -> FamilyIndex {
  claim result.families == families

  var positions = Map<Text, Size>()
  for position, family in families {
    for word in family {
      name = unicode.name_key(word)
      if not is_punctuation(name) and not positions.has(name) { positions[name] = position }
    }
  }

  FamilyIndex { positions, families: proof_only(families) }
}

pub fn FamilyIndex.key(self, word: Str) -> WordKey {
  claim result == key_of(word, @families)

  name = unicode.name_key(word)
  if @positions.get(name) is some(position) { :family(position) } else { :word(name) }
}

// Many tokenizers keep commas and dashes as tokens, and nobody wants a folder named ",".
pub fn is_punctuation(token: Str) -> Bool {
  claim result == is_only_punctuation(token)

  not token.chars.any(c => is_letter_or_numeral(unicode.category(c)))
}

// Numerals include Ⅶ, 〇 and ½, which aren't digits.
fn is_letter_or_numeral(category: unicode.Category) -> Bool {
  category is :uppercase_letter | :lowercase_letter | :titlecase_letter | :modifier_letter
    | :other_letter | :decimal_number | :letter_number | :other_number
}
