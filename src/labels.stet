// Shortens a label to fit a width.

import ./corpus { Role }
import ./rules { length_of }

// Returns how many of a label's words its short label keeps. `roles` has the role of each word.
pub fn count_kept(words: [Text], roles: [Role], width: Size) -> Size {
  proved require roles.size == words.size
  claim result <= words.size
  claim if length_of(words) <= width { result == words.size }
  claim if roles.has(:content) { roles[..result].has(:content) }
  claim if roles.has(:content) and length_of(words) > width {
    roles[result - 1] != :filler
      and (length_of(words[..result]) <= width or not roles[..result - 1].has(:content))
      and every later in result..words.size {
        length_of(words[..later + 1]) > width or roles[later] == :filler
      }
  }

  fitting = count_fitting(words, width)
  if fitting == words.size { return words.size }

  // A folder named "crane" says nothing in a search for "crane", so the first content word stays
  // even if it doesn't fit. Each label from `group` has one.
  first_content = roles.find(:content) else return words.size
  if fitting <= first_content { return first_content + 1 }

  var kept = fitting
  while roles[kept - 1] == :filler { kept -= 1 }

  kept
}

// Returns how many of the first words fit, with a space between them.
fn count_fitting(words: [Text], width: Size) -> Size {
  claim result <= words.size
  claim every count in 0..=words.size { (length_of(words[..count]) <= width) == (count <= result) }

  var room: Int = width
  for done, word in words {
    invariant room == width - if done == 0 { 0 } else { length_of(words[..done]) + 1 }

    length = word.char_count()
    if length > room { return done }
    room -= length + 1
  }

  words.size
}
