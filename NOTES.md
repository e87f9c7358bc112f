# Notes

## Open questions about the spec
- **What is "mostly the same results"?** Taken as: the results that two folders share are more than half of each. The caller can change the share.
- **Do "crane" and "Crane" count as one word? Do "crane" and "cranes"?** Case is ignored. Nothing is stemmed, since that depends on the language, so a caller lists "cranes" among the query words too.
- **Who finds the sentence boundaries?** The caller, who passes each result as a list of sentences.

## Rules that must always hold
1. Every result in a labeled folder contains at least one of that folder's phrases.
2. No label consists only of filler or query words.
3. No label crosses a sentence boundary.
4. No result is lost: each is in a labeled folder or else among the leftovers, and never in both.
5. I'm never shown two folders with mostly the same results.
6. I get no more folders than I asked for, and the best come first.
