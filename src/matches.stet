// Says where each member of a folder has the phrase that it's there for.

import ./corpus { Place, SearchResult }
import ./folders { Draft }
import ./phrases { Phrase, has_place }
import ./rules { begins_at, contains, is_exact, is_in_bounds, is_reading_order }
import ./spellings { begins_at_places_of }
import ./suffix_tree { is_in_order }

// Where a word is in a search result. Both numbers count from 0.
pub data WordPlace { sentence: Size, word: Size }

// Why a result is in a folder.
pub data Match {
  // The result's position.
  member: Size,

  // The first of the folder's phrases that the result contains, by its position among them.
  phrase: Size,

  // Every place where that phrase begins in the result, in reading order. They may overlap.
  places: List<WordPlace>,
}

// Returns a match for each member, in their order. The draft's ranks refer to `phrases`.
pub fn of_members(draft: Draft, phrases: [Phrase]) -> List<Match> {
  proved require every rank in draft.ranks { rank < phrases.size }
  proved require every member in draft.folder.members { has_place(member, draft.ranks, phrases) }
  proved require every phrase in phrases { is_in_order(phrase.places) }
  claim result.size == draft.folder.members.size
  claim every i, found in result {
    found.member == draft.folder.members[i] and is_sound(found, draft.ranks, phrases)
  }

  var by_member = Map<Size, Match>()
  for phrase, rank in draft.ranks {
    invariant every member: Size {
      by_member.has(member) == has_place(member, draft.ranks[..phrase], phrases)
    }

    invariant every member, found in by_member {
      found.member == member and found.phrase < phrase and is_sound(found, draft.ranks, phrases)
    }

    add_new_members(edit by_member, phrase, phrases[rank].places)
  }

  draft.folder.members.map(member => by_member[member])
}

// Adds a match for each result that has this phrase, unless an earlier phrase has given it one.
fn add_new_members(edit by_member: Map<Size, Match>, phrase: Size, places: [Place]) {
  proved require is_in_order(places) and every _, found in by_member { found.phrase < phrase }
  claim every member: Size {
    by_member.has(member)
      == ((old by_member).has(member) or any place in places { place.owner == member })
  }

  claim every member, found in by_member {
    if (old by_member).get(member) is some(earlier) {
      found == earlier
    } else {
      found.member == member and found.phrase == phrase and has_its_share(found, places)
    }
  }

  for done, place in places {
    invariant every owner: Size {
      by_member.has(owner)
        == ((old by_member).has(owner) or any seen in places[..done] { seen.owner == owner })
    }

    invariant every owner, kept in by_member {
      if (old by_member).get(owner) is some(earlier) {
        kept == earlier
      } else {
        kept.member == owner and kept.phrase == phrase and has_its_share(kept, places[..done])
      }
    }

    member = place.owner
    edit found = by_member.get_or_insert(member, Match { member, phrase, places: [] })
    if found.phrase == phrase {
      found.places.push(WordPlace { sentence: place.sentence, word: place.start })
    }
  }
}

// Whether the match is for the first of these ranks that its member has, and has that one's places.
pub spec fn is_sound(found: Match, ranks: [Size], phrases: [Phrase]) -> Bool {
  found.phrase < ranks.size
    and ranks[found.phrase] < phrases.size
    and not has_place(found.member, ranks[..found.phrase], phrases)
    and has_its_share(found, phrases[ranks[found.phrase]].places)
}

// Whether the match has just those of these places that are in its member, and there are some.
pub spec fn has_its_share(found: Match, places: [Place]) -> Bool {
  found.places.size > 0 and is_reading_order(found.places) and every at: WordPlace {
    found.places.has(at)
      == places.has(Place { owner: found.member, sentence: at.sentence, start: at.word })
  }
}

pub proof fn sound_match_is_exact(
  found: Match,
  draft: Draft,
  phrases: [Phrase],
  results: [SearchResult],
  query: [Text],
  filler: [Text],
  families: [List<Text>],
) {
  require draft.fits_the_text(phrases, results, query, filler, families)
  require is_sound(found, draft.ranks, phrases)
  claim found.member < results.size
    and is_exact(found, results[found.member], draft.folder.phrases, families)
  claim is_in_bounds(found, draft.folder, results)

  prove found.member < results.size
  prove every earlier in 0..found.phrase {
    not contains(results[found.member], draft.folder.phrases[earlier], families)
  } by {
    owner_has_place(
      found.member,
      draft.folder.phrases[earlier],
      phrases[draft.ranks[earlier]],
      results,
      families,
    )
  }
}

proof fn owner_has_place(
  owner: Size,
  name: [Text],
  phrase: Phrase,
  results: [SearchResult],
  families: [List<Text>],
) {
  require owner < results.size
  require begins_at_places_of(name, phrase, results, families),
    contains(results[owner], name, families)
  claim any place in phrase.places { place.owner == owner }

  prove every sentence, words in results[owner].sentences {
    every start in 0..words.size {
      if begins_at(results[owner], sentence, start, name, families) {
        phrase.places.has(Place { owner, sentence, start })
      }
    }
  }
}
