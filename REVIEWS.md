# Reviews

## 2027-01-07, at caf8335
One bug was found.

### Bug: topics with no result in common are merged into one folder
**Input.** The query is crane, with no filler or families, and the default options. Periods divide the sentences, and the demo gives the same answer for a file of these lines.

    wading bird. photos
    wading bird. guide. news
    wading bird. photos. guide
    heavy lifting. photos. news
    heavy lifting. guide. news

**The right answer** keeps "wading bird" (results 0, 1 and 2) and "heavy lifting" (3 and 4) in separate folders. They're the two best phrases, and they share no result. SPEC.md merges phrases "covering mostly the same results", and its whole purpose is to part the birds from the machines. README.md said that phrases "which aren't alike stay apart".

**What it did.** It returned one folder, "wading bird", with all five results and both of those phrases. The machines have no folder, though nine were to spare. Twenty copies of each line give the same. The steps for merging in NOTES.md lead to this answer too, as does the plain version's method, so comparing with that can't find it.

It isn't rare, and it doesn't take a word that's in nearly every result:
- With 50 results for each topic, and ten other words that each result has by chance, the topics were merged in 46 of 200 searches when that chance was 40%, and in 172 when it was 50%. At 30% they never were.
- In 120 searches of real text, with up to 100 paragraphs and 41 filler words, half the results were given each of those two titles. The topics were merged in 39.
- With nothing planted, a search for "machine" in 20 paragraphs of software licenses and 20 descriptions of Debian packages put all 40 in its first folder, "XCB library provides an interface". Only 13 have that phrase.

### For the owner to decide
README.md or NOTES.md names each of these, and each could hurt a user.
1. **A label may fit few of its members.** In 120 searches of real text, 292 of the 1,200 labels were in less than half of their folder's members. The worst was in 13 of 69. And three results of "wading bird. photos" with two of "heavy lifting. photos" put all five under "wading bird", though here the machines get a folder too. A sidebar with only short labels shows no other phrase to explain that.
2. **Near copies can hide another topic.** Take ten copies of a page of 1,000 words, each with a tenth of its words changed at random, and ten results that say "heron". The copies got five folders, and all ten herons were left over, with five folders to spare. Nothing tells the caller that `max_candidates` ran out. Raising it is costly on a large search: 50,000 results took 0.9 s at 500, and 24 s at 8,000.
3. **A short label may be too wide though its first word fits.** At width 12, "crane operator training" gives "crane operator", and "Crane of the marsh birds" gives "Crane of the marsh". The ticket's steps give just the query word, which SPEC.md rules out. This is the open question in NOTES.md.
4. **A long name is cut short in the full label too.** "University of California at Los Angeles" is labeled "University of California at Los", at the default `max_words`.
5. **Turkish capitals don't match.** With the filler "için", two results that say "İçin" get a folder with that label. "IŞIK" and "ışık" share no folder.
6. **Symbols are dropped from names.** The tokens "C", "++" and "C", "#" share one folder, "C".

### What was tried
- A separate program imported the package, and its folders, matches and short labels were compared with a model in Python, on 120 searches of real text and 6,000 generated ones. Those had many ties, families that overlap, empty and blank tokens, ß, final sigma, combining accents, and the edges of each option and of the width. They all agreed.
- Searches were built from known topics, with more and more common words around them. That found the bug.
- Times grew as README.md says, for 50,000 results, no limit on `max_words`, one repeated word, a copied book, a token of 200,000 accents, and 100,000 Cyrillic words in families.
- The demo was given an empty file, a missing one, bad UTF-8, CR LF and curly quotes. Its tokenizer doesn't end a sentence at "。", so its labels can cross one. The package leaves that to its caller.
- test/large.stet, test/importer.sh and slow/importer_proof.sh pass.

## 2027-01-07, at 3d14edf
This second review looked where the first didn't, and found no new bug. The bug above is still there.

### For the owner to decide
Each of these could hurt a user. The first five follow the rules in NOTES.md or README.md. The query is crane and the options are the defaults, unless an item says otherwise.
1. **One topic's subfolders can take every folder.** Take "wading bird 1" to "wading bird 9", twice each, and five results that say "origami". The folders are "wading bird" and nine folders of two results inside it, and all the origami is left over. Ten "origami" results were added to each of 100 searches of 50 real paragraphs. They were left over in 18, and 15 of those showed a folder that lay wholly inside another.
2. **A folder can lose rank by gaining a member.** Four results of "heavy lifting gear" and two of "heavy lifting" make one folder, with a score of 32. One more "heavy lifting" makes it 28. Beside 15 results of "origami", with `max_folders` at 1, that moves all seven to the leftovers.
3. **A label can lose the start of a name,** as well as its end. Two results of "The Red Badge of Courage by Stephen Crane", with the filler the, of and by, are labeled "Badge of Courage by Stephen", though "Red Badge of Courage" would fit `max_words`. In a search for new york city public library, "New York City Public Library opening hours" is labeled "York City Public Library opening". That's its short label at width 20 too, with 32 characters.
4. **A label can look like just the query or filler, or look blank.** Two results get a folder for "crane" followed by the invisible U+200E, for "the" after U+FEFF, for full-width "ｃｒａｎｅ", for "it’s" where the filler has "it's", and for the blank letter U+3164. A soft hyphen inside "origami" stops it from matching. Text from web pages often has such characters, and README.md doesn't tell the caller to clean them.
5. **The order of the results can change the folders' members.** Reversing it did so in 51 of those 100 searches, and in 6 for the first folder. So a page that sorts by date and groups again may show other folders.
6. **"0 or more" ends at 2^56.** A `max_folders` of `Int.max_value()`, for no limit, doesn't compile, and the same number read at run time panics as the caller builds its `Options`. The type `Size` says so, but README.md's table gives no upper limit.

### What was tried
- A separate program imported the package, and changed one thing at a time in 100 searches of Python's help and software licenses. The answers changed only as they should with more `max_folders`, upper case, unused families, unrelated results, up to 128 empty results in front, and every result twice with `min_results` doubled.
- 16,675 pairs compared each Unicode character with its other cases and its decomposed form. All matched but the Turkish ı and I, which is known.
- Odd sizes took 6 s at most: 320,000 accents out of order in one token, long tokens that differ only in the middle, 25,000 pairs of copies, 500,000 filler words, one family of 100,000 words, and a copied book after 800,000 empty results. With 2 to 30,000 different words, 50,000 results took up to 1.7 s and 575 MB, close to what README.md says.
- README.md's calls for families, matches and short labels build and run in a new project, and 64 tasks that shared one input got the same answer. `stet release` passes there and in the package.
- The demo was given a byte-order mark, a link, a folder, its own output and lines of a million words. Its tokenizer ends a sentence inside a number, so "2.5 tons" and "7.5 tons" share the folder "5 tons". It also takes "#crane" and "crane—the" for content words.
