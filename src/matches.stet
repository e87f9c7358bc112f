// Says where each member of a folder has the phrase that it's there for.

import ./folders { Draft }
import ./phrases { Phrase }

// Where a word is in a search result. Both numbers count from 0.
pub data WordPlace { sentence: Size, word: Size }

// Why a result is in a folder.
pub data Match {
  // The result's position.
  member: Size,

  // The first of the folder's phrases that the result contains, by its position among them.
  phrase: Size,

  // Every place where that phrase begins in the result, in reading order. They may overlap.
  places: List<WordPlace>,
}

// Returns a match for each member, in their order. The draft's ranks refer to `phrases`.
pub fn of_members(draft: Draft, phrases: [Phrase]) -> List<Match> {
  var by_member = Map<Size, Match>()
  for phrase, rank in draft.ranks {
    for place in phrases[rank].places {
      member = place.owner
      edit found = by_member.get_or_insert(member, Match { member, phrase, places: [] })
      if found.phrase == phrase {
        found.places.push(WordPlace { sentence: place.sentence, word: place.start })
      }
    }
  }

  draft.folder.members.map(member => by_member[member])
}
