# Notes

## Rules that must always hold
1. Every member of a labeled folder contains one of that folder's phrases, in some form, within one sentence. Its match has at least one place, and each place holds the phrase that the member is there for.
2. No label, full or short, consists only of filler or query words, in any of their forms, even if that leaves a short label too wide.
3. No label crosses a sentence boundary: each is copied letter for letter from one sentence.
4. No result is lost: each is in a labeled folder or else among the leftovers, and never in both.
5. No two folders have mostly the same results.
6. A folder, and each of its phrases, covers mostly the same results as its label.
7. There are no more folders than the caller asked for, and the best come first.
8. A phrase is *hidden* if it could be a label, enough results share it, and all of those are left over. None is hidden while there are fewer folders than both `max_folders` and `max_candidates`, or while a folder with fewer results lies wholly inside another. That includes the phrases beyond `max_candidates`.
9. Swapping any word of the results, the query or the filler for another of its family, or adding an invisible character to it, changes nothing but how phrases are spelled. Where a short label is cut counts as spelling.
10. A short label is never empty, and never has part of a word. Asking for one doesn't change the grouping or its matches.

## Other rules that a user would notice
These are the ones that neither SPEC.md nor README.md gives.

### Words
- Punctuation counts as filler, and so do symbols. So a "." token doesn't end a sentence, as in "St . Louis", results that share only "🍕" get no folder, and the tokens "C", "++" are labeled "C". Ⅶ, 〇 and ½ are numerals, and so are words.
- A word that's both filler and a query word is filler.
- Case follows Unicode's default rules. So the Turkish filler "için" doesn't match "İçin", and the combining mark U+0345 is a Greek iota, and so a word.
- A family may be empty, repeat a word, or have words that no result uses.

### Phrases
- A phrase may have filler inside it, but not at either end. It may begin or end with a query word.
- A phrase that's always followed by the same words gives way to the longer phrase.
- A phrase's weight is 2 for each content word and 1 for each query word, up to 6. Its score is that times the number of results that contain it, and a result with several forms of it counts once. A tie goes to the longer phrase, and then to the earlier one.
- Of two spellings of a phrase that are equally common, the earlier is shown.

### Folders
- Phrases are merged best first. Each joins the first folder whose members so far are mostly the same as its results, and where rule 6 would still hold. If that makes two folders mostly the same they merge too, and if they can't, the phrase doesn't join.
- A phrase that can't join a folder gets its own, unless that would be mostly the same as another once the merging is done. Then it's left out.
- A folder leaves out a phrase that repeats a content word of a better one, unless it adds a member that no better one has.
- A folder's score adds up, for each member, the weight of the first of its phrases that the member contains. A tie goes to the folder with the better label.
- A folder is kept even if it holds every result, or lies inside a much larger one. Such a subfolder gives way only to the best hidden phrase that has more results than it, and never to a better one that doesn't.
- A hidden phrase's folder has just its own results, and any other phrases with exactly those.
