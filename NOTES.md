# Notes

## Open questions about the spec
- **Which hidden phrase does a subfolder give way to?** The best hidden phrase may have no more results than any subfolder, while a worse one has more. The subfolder then gives way to the worse one, so it never makes room for a phrase that isn't larger than it. The other choice is to give its place to the best one anyway.

## Rules that must always hold
1. Every result in a labeled folder contains at least one of that folder's phrases, in some form.
2. No label, full or short, consists only of filler or query words, in any of their forms, even if that leaves a short label too wide.
3. No label crosses a sentence boundary: each is copied letter for letter from one sentence.
4. No result is lost: each is in a labeled folder or else among the leftovers, and never in both.
5. I'm never shown two folders with mostly the same results.
6. I get no more folders than I asked for, and the best come first.
7. Swapping any word of the results, the query or the filler for another of its family changes nothing but how phrases are spelled. Where a short label is cut counts as spelling.
8. Every member has at least one place, and each place holds the phrase that the member is there for, in some form, within one sentence.
9. Asking for short labels changes no folder, phrase, score, member, match or leftover.
10. A short label is never empty, and never has part of a word.
11. A folder, and each of its phrases, covers mostly the same results as its label.
12. A phrase is *hidden* if it could be a label, enough results share it, and all of those are left over. None is hidden while the number of folders is below both my limit on folders and my limit on candidates, or while a folder with fewer results lies wholly inside another, even if it's beyond the limit on candidates.
13. Adding an invisible character to a word changes nothing but spelling.

## Other rules that a user would notice
- The words of a family count as one word wherever words are compared, in any case. A result with several forms counts once.
- If any word of a family is filler, all are. Otherwise, if any is a query word, all are.
- A word that's listed in several families belongs to the first alone. It never joins them, or makes a later one filler or query.
- Punctuation in a family is ignored there. An empty family, a repeated word or an unused word is no error, and the order within a family makes no difference.
- A member is there for the first of its folder's phrases that it contains. Its places are all those where that phrase begins, in reading order, once each, including any that overlap.
- The caller divides sentences. A "." token inside one is just filler, as in "St . Louis".
- Symbols are filler. So results that share only "🍕" get no folder, and the tokens "C", "++" are labeled "C".
- Case follows Unicode's default rules. So the Turkish filler "için" doesn't match "İçin", and the combining mark U+0345 is a Greek iota, and so a word.
- A phrase's weight is 2 for each content word and 1 for each query word, up to 6. Its score is that times the number of results that contain it. A tie goes to the longer phrase, and then to the earlier one.
- A folder's score adds up, for each member, the weight of the first of its phrases that the member contains. A tie goes to the folder with the better label.
- A phrase may have filler inside it, but not at either end. It may begin or end with a query word.
- A word that's both filler and a query word is filler. So is a token with no letter or numeral, apart from invisible ones. Ⅶ, 〇 and ½ are numerals.
- A phrase that's always followed by the same words gives way to the longer phrase.
- Phrases are merged best first. Each joins the first folder whose members so far are mostly the same as its results, and where rule 11 would still hold. If that makes two folders mostly the same they merge too, and if they can't, the phrase doesn't join.
- A phrase that can't join a folder gets its own, unless that would be mostly the same as another once the merging is done. Then it's left out.
- A folder leaves out a phrase that repeats a content word of a better one, unless it adds a member that no better one has.
- A phrase is spelled as the results most often write the whole of it, and on a tie as they first do.
- A small folder that lies inside a much larger one is kept, unless it gives way to a hidden phrase. A folder that holds every result is kept.
- Hidden phrases are taken best first, and each replaces the lowest-ranked subfolder that has fewer results. Its folder has just its own results, and any other phrases with exactly those.
- Members and leftovers are in the order of the input. The leftovers may be empty, and don't count toward `max_folders`.
- A label's length is its number of code points, with the spaces between its words. So a combining accent or an invisible character counts as one more, and a wide character as just one.
- A label that fits the width is its own short label. Any other loses words from its end until it fits, and then any filler or punctuation that's left at its end. Nothing is added.
- A short label always reaches to the label's first content word, and only for that is it ever wider than the width. A token with a space in it is one word, and isn't cut.
- Two folders may have the same short label.
