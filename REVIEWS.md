# Reviews

## 2027-01-07, at caf8335
One bug was found.

### Bug: topics with no result in common are merged into one folder
**Input.** The query is crane, with no filler or families, and the default options. Periods divide the sentences, and the demo gives the same answer for a file of these lines.

    wading bird. photos
    wading bird. guide. news
    wading bird. photos. guide
    heavy lifting. photos. news
    heavy lifting. guide. news

**The right answer** keeps "wading bird" (results 0, 1 and 2) and "heavy lifting" (3 and 4) in separate folders. They're the two best phrases, and they share no result. SPEC.md merges phrases "covering mostly the same results", and its whole purpose is to part the birds from the machines. README.md said that phrases "which aren't alike stay apart".

**What it did.** It returned one folder, "wading bird", with all five results and both of those phrases. The machines have no folder, though nine were to spare. Twenty copies of each line give the same. The steps for merging in NOTES.md lead to this answer too, as does the plain version's method, so comparing with that can't find it.

It isn't rare, and it doesn't take a word that's in nearly every result:
- With 50 results for each topic, and ten other words that each result has by chance, the topics were merged in 46 of 200 searches when that chance was 40%, and in 172 when it was 50%. At 30% they never were.
- In 120 searches of real text, with up to 100 paragraphs and 41 filler words, half the results were given each of those two titles. The topics were merged in 39.
- With nothing planted, a search for "machine" in 20 paragraphs of software licenses and 20 descriptions of Debian packages put all 40 in its first folder, "XCB library provides an interface". Only 13 have that phrase.

### For the owner to decide
README.md or NOTES.md names each of these, and each could hurt a user.
1. **A label may fit few of its members.** In 120 searches of real text, 292 of the 1,200 labels were in less than half of their folder's members. The worst was in 13 of 69. And three results of "wading bird. photos" with two of "heavy lifting. photos" put all five under "wading bird", though here the machines get a folder too. A sidebar with only short labels shows no other phrase to explain that.
2. **Near copies can hide another topic.** Take ten copies of a page of 1,000 words, each with a tenth of its words changed at random, and ten results that say "heron". The copies got five folders, and all ten herons were left over, with five folders to spare. Nothing tells the caller that `max_candidates` ran out. Raising it is costly on a large search: 50,000 results took 0.9 s at 500, and 24 s at 8,000.
3. **A short label may be too wide though its first word fits.** At width 12, "crane operator training" gives "crane operator", and "Crane of the marsh birds" gives "Crane of the marsh". The ticket's steps give just the query word, which SPEC.md rules out. This is the open question in NOTES.md.
4. **A long name is cut short in the full label too.** "University of California at Los Angeles" is labeled "University of California at Los", at the default `max_words`.
5. **Turkish capitals don't match.** With the filler "için", two results that say "İçin" get a folder with that label. "IŞIK" and "ışık" share no folder.
6. **Symbols are dropped from names.** The tokens "C", "++" and "C", "#" share one folder, "C".

### What was tried
- A separate program imported the package, and its folders, matches and short labels were compared with a model in Python, on 120 searches of real text and 6,000 generated ones. Those had many ties, families that overlap, empty and blank tokens, ß, final sigma, combining accents, and the edges of each option and of the width. They all agreed.
- Searches were built from known topics, with more and more common words around them. That found the bug.
- Times grew as README.md says, for 50,000 results, no limit on `max_words`, one repeated word, a copied book, a token of 200,000 accents, and 100,000 Cyrillic words in families.
- The demo was given an empty file, a missing one, bad UTF-8, CR LF and curly quotes. Its tokenizer doesn't end a sentence at "。", so its labels can cross one. The package leaves that to its caller.
- test/large.stet, test/importer.sh and slow/importer_proof.sh pass.
