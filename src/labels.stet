// Shortens a label to fit a width.

import ./corpus { Role }

// Returns how many of a label's words its short label keeps. `roles` has the role of each word.
pub fn count_kept(words: [Text], roles: [Role], width: Size) -> Size {
  proved require roles.size == words.size

  fitting = count_fitting(words, width)
  if fitting == words.size { return words.size }

  // A folder named "crane" says nothing in a search for "crane", so the first content word stays
  // even if it doesn't fit. Each label from `group` has one.
  first_content = roles.find(:content) else return words.size
  if fitting <= first_content { return first_content + 1 }

  var kept = fitting
  while roles[kept - 1] == :filler { kept -= 1 }

  kept
}

// Returns how many of the first words fit, with a space between them.
fn count_fitting(words: [Text], width: Size) -> Size {
  var room: Int = width
  for done, word in words {
    length = word.char_count()
    if length > room { return done }
    room -= length + 1
  }

  words.size
}
