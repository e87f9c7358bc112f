// Says where each member of a folder has the phrase that it's there for.

import ./corpus { Place }
import ./folders { Draft, has_place }
import ./phrases { Phrase }

// Where a word is in a search result. Both numbers count from 0.
pub data WordPlace { sentence: Size, word: Size }

// Why a result is in a folder.
pub data Match {
  // The result's position.
  member: Size,

  // The first of the folder's phrases that the result contains, by its position among them.
  phrase: Size,

  // Every place where that phrase begins in the result, in reading order. They may overlap.
  places: List<WordPlace>,
}

// Returns a match for each member, in their order. The draft's ranks refer to `phrases`.
pub fn of_members(draft: Draft, phrases: [Phrase]) -> List<Match> {
  proved require draft.is_sound(phrases)

  var by_member = Map<Size, Match>()
  for phrase, rank in draft.ranks {
    invariant every member: Size {
      by_member.has(member) == has_place(member, draft.ranks[..phrase], phrases)
    }

    add_new_members(edit by_member, phrase, phrases[rank].places)
  }

  draft.folder.members.map(member => by_member[member])
}

// Adds a match for each result that has this phrase, unless an earlier phrase has given it one.
fn add_new_members(edit by_member: Map<Size, Match>, phrase: Size, places: [Place]) {
  claim every member: Size {
    by_member.has(member)
      == ((old by_member).has(member) or any place in places { place.owner == member })
  }

  for place in places {
    member = place.owner
    edit found = by_member.get_or_insert(member, Match { member, phrase, places: [] })
    if found.phrase == phrase {
      found.places.push(WordPlace { sentence: place.sentence, word: place.start })
    }
  }
}
