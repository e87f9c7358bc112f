# Notes

## Open questions about the spec
- **What is "mostly the same results"?** Taken as: the results that two folders share are more than half of each. The caller can change the share.
- **Do "crane" and "Crane" count as one word? Do "crane" and "cranes"?** Case is ignored. Nothing is stemmed, since that depends on the language, so a caller lists "cranes" among the query words too.
- **Who finds the sentence boundaries?** The caller, who passes each result as a list of sentences. A "." token inside one is just filler, as in "St . Louis", so a caller who doesn't split can get the label "heavy . Lifting". The alternative is to end a phrase at every ".", "!" or "?" token too.
- **Is a symbol a word?** No, it's filler. So results that share only "🍕" get no folder, and the tokens "C", "++" are labeled "C". Counting symbols would also allow labels such as "|" and "©".
- **Should case follow the results' language?** It follows Unicode's default rules. So the Turkish filler "için" doesn't match "İçin", and a caller has to list both. By the same rules the combining mark U+0345 is a Greek iota, and so is a word.
- **May near copies of one page crowd out other topics?** They can, since their phrases are each in slightly different results and use up `max_candidates`. Twenty near copies of 300 words left a topic of ten results among the leftovers, with nine folders unused. The caller can raise the limit. The alternative is to apply it after merging, which is slower.

## Rules that must always hold
1. Every result in a labeled folder contains at least one of that folder's phrases.
2. No label consists only of filler or query words.
3. No label crosses a sentence boundary.
4. No result is lost: each is in a labeled folder or else among the leftovers, and never in both.
5. I'm never shown two folders with mostly the same results.
6. I get no more folders than I asked for, and the best come first.

## Other rules that a user would notice
- A phrase's weight is 2 for each content word and 1 for each query word, up to 6. Its score is that times the number of results that contain it. A tie goes to the longer phrase, and then to the earlier one.
- A folder's score adds up, for each member, the weight of the first of its phrases that the member contains. A tie goes to the folder with the better label.
- A phrase may have filler inside it, but not at either end. It may begin or end with a query word.
- A word that's both filler and a query word is filler. So is a token with no letter or numeral. Ⅶ, 〇 and ½ are numerals.
- A phrase that's always followed by the same words gives way to the longer phrase.
- Phrases are merged best first. Each is compared with a folder's members so far, and not with its single phrases, so a chain of similar phrases can end up in two folders.
- A folder leaves out a phrase that repeats a content word of a better one, unless it adds a member that no better one has.
- A phrase is spelled as the results most often write it, and on a tie as they first do.
- A small folder that lies inside a much larger one is kept. So is a folder that holds every result.
- Members and leftovers are in the order of the input. The leftovers may be empty, and don't count toward `max_folders`.
