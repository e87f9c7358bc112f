# phrasefolders

This Stet package sorts search results into overlapping, labeled folders by the phrases that they share. A search for "crane" comes back as *wading bird*, *Heavy lifting* and *Paper Crane*, plus a folder for whatever is left over. It's for a program that shows search results, and wants to let a reader pick the meaning that they had in mind.

It finds the shared phrases with a suffix tree, scores them by length and reach, and merges those that cover mostly the same results. It reads no files and keeps no state.

## Grouping a search
Add this folder to your project with `stet add DIR local/phrasefolders`. Then call `group` with the results, the words of the query, and the *filler*, which is words such as "the" that say nothing alone. Pass each result as a list of sentences, and each sentence as a list of words. A title is a sentence of its own.

Save this as src/main.stet, and run it with `stet run`.

```stet
import local/phrasefolders { SearchResult }

fn main() {
  results: List<SearchResult> = [
    SearchResult { sentences: [["Whooping", "crane"], ["A", "wading", "bird"]] },
    SearchResult { sentences: [["Fold", "a", "paper", "crane"]] },
    SearchResult { sentences: [["The", "paper", "crane"], ["A", "wading", "bird", "in", "origami"]] },
    SearchResult { sentences: [["Stephen", "Crane"]] },
    SearchResult { sentences: [["Tower", "crane", "hoist"]] },
    SearchResult { sentences: [["Hoists", "for", "hire"]] },
  ]

  query: List<Text> = ["crane"]
  filler: List<Text> = ["a", "for", "in", "the"]

  grouping = phrasefolders.group(results, query, filler)
  for folder in grouping.folders { Console.print("{folder.label()}: {folder.members}") }
  Console.print("Other: {grouping.leftovers}")
}
```
```text
wading bird: [0, 2]
paper crane: [1, 2]
Other: [3, 4, 5]
```

A folder has `phrases` (best first), `members` (positions in `results`) and a `score`. `label()` is its best phrase. A member may be there for one of the other phrases, so show a few of them if you have room. The `leftovers` are the results that are in no folder, and there may be none.

Split the query and the filler with the tokenizer that you use for the results. Tokens are compared whole, so neither "crane?" nor "paper crane" matches "crane". If a word such as your site's name is in nearly every result, add it to the filler.

The next three examples build on this one. Add each to the end of `main`, and it prints the lines below it.

## Word families
The package knows no language, so "hoist" and "hoists", or "mouse" and "mice", are different words unless you pass them as a family.

```stet
  families: List<List<Text>> = [["hoist", "hoists"], ["mouse", "mice"]]
  regrouped = phrasefolders.group(results, query, filler, families: families)
  for folder in regrouped.folders { Console.print("{folder.label()}: {folder.members}") }
```
```text
wading bird: [0, 2]
paper crane: [1, 2]
hoist: [4, 5]
```

- The words of a family count as one word wherever words are compared, and case is ignored. Their order makes no difference.
- A phrase is shown as the results most often write the whole of it, so a label is never a stem.
- If any word of a family is filler, all are. Otherwise, if any is a query word, all are.
- A word that's listed in several families belongs to the first alone. Punctuation in a family is ignored.

You can pass one list for a whole language. 100,000 words add about 10 ms to a call.

## Where each result matched
A page can't highlight "mice" by looking for the label "mouse". `group_with_matches` takes the same arguments as `group`, with or without families, and returns the same `grouping` along with its `matches`.

```stet
  answer = phrasefolders.group_with_matches(results, query, filler, families: families)
  for i, folder in answer.grouping.folders {
    for found in answer.matches[i] {
      size = folder.phrases[found.phrase].size
      for place in found.places {
        sentence = results[found.member].sentences[place.sentence]
        Console.print("Result {found.member} has {sentence[place.word..place.word + size].join(" ")}")
      }
    }
  }
```
```text
Result 0 has wading bird
Result 2 has wading bird
Result 1 has paper crane
Result 2 has paper crane
Result 4 has hoist
Result 5 has Hoists
```

`answer.matches[i]` has a `Match` for each member of `answer.grouping.folders[i]`, in the same order.

| Field | Meaning |
|-|-|
| `member` | The result's position in `results` |
| `phrase` | The first of the folder's phrases that the result contains, as a position in `folder.phrases` |
| `places` | Every place where that phrase begins in the result, in reading order, including any that overlap |

A place has a `sentence` and a `word`, counted from 0 in what you passed. From there, the match is `folder.phrases[phrase].size` words long.

## Short labels
For a narrow sidebar, `short_labels` returns a short label for each folder, in the same order. Give it the query and filler that you grouped with, and a width of 0 or more.

```stet
  // allow(slow-guard): there are only a few folders
  short = phrasefolders.short_labels(grouping, query, filler, width: 8)
  for i, folder in grouping.folders { Console.print("{short[i]} (in full: {folder.label()})") }
```
```text
wading (in full: wading bird)
paper (in full: paper crane)
```

If you grouped with families, pass them here too, as `families: families`. With matches, pass `answer.grouping`. The grouping is only read, so you can ask again for another width. The comment silences a warning that the call goes through the folders to check that each has a phrase.

- Length is in Unicode code points, counting the spaces between words. So a combining accent or an invisible character counts as one, and so does a wide character. A label that fits is its own short label.
- Any other loses words from its end until it fits, and then any filler or punctuation that's left there. At a width of 11, "Fold a paper crane" becomes "Fold". A token with a space in it is one word, and isn't cut.
- The first word that isn't filler, punctuation or a query word always stays, with any words before it, even if that's too wide. So "endangered species" is never less than "endangered", and in a search for "crane", "crane operator training" is never less than "crane operator".
- Nothing is added, not even an ellipsis. A label was shortened if `short[i] != folder.label()`.
- Two folders may get the same short label.

## Options
To change a setting, pass a fourth argument such as `phrasefolders.Options { max_folders: 5 }`.

| Option | Default | Range | Meaning |
|-|-|-|-|
| `max_folders` | 10 | 0 to 2^56 | The most labeled folders to return. The leftovers don't count |
| `max_words` | 5 | 1 to 2^56 | The most words in a phrase. A longer one is cut |
| `min_results` | 2 | 2 to 2^56 | How many results have to share a phrase |
| `overlap_percent` | 50 | 0 to 99 | Phrases or folders cover *mostly the same* results if those that they share are more than this much of each. Only then can they merge |
| `max_candidates` | 500 | 0 to 2^56 | How many of the best phrases are considered for merging. Those in exactly the same results count as one. It limits the number of folders too |

## How words are compared
Wherever words are compared, case is ignored, and so are invisible characters (Unicode's default ignorable code points). The full-width forms U+FF01 to U+FF5E count as their ASCII characters, and ’ (U+2019) counts as '. A token with no letter or numeral left is punctuation. Labels are still copied letter for letter.

## Hidden topics
A phrase is *hidden* if it could be a label, `min_results` results share it, and all of those are left over. That includes phrases beyond `max_candidates`. Best first, each gets a folder, while there are fewer than both `max_folders` and `max_candidates`. After that, each takes the place of the lowest-ranked folder that has fewer results and lies wholly inside another, if there is one. The folders still come in order of score.

## Limits
- A common word can bring some of another topic into a folder. If "photos" covers mostly the same results as "wading bird", it joins that folder, and so do the machines that have photos.
- A topic that's only partly left over isn't hidden, and may get no folder, even with folders to spare. That can happen when long near copies of one page use up `max_candidates`. If so, raise it, which makes merging slower, or drop the near copies before you pass them.
- A long name can lose either end, since a label has at most `max_words` words. "The Red Badge of Courage by Stephen Crane" may be labeled "Badge of Courage by Stephen".
- The order of the results can change the folders, since a tie between phrases goes to the earlier one.
- Other look-alikes stay different, such as Cyrillic "с" and Latin "c", or ‘ (U+2018) and '. So a label that has one can still look like just the query or filler.
- Each option has a largest value, which the table of options gives. For no limit, pass 2^56, and not the largest Int.

50,000 results of 31 words each take about 0.8 seconds and 220 MB, or 1.3 seconds and 570 MB if they have few different words. Time and memory grow with the number of words times `max_words`, and merging takes time with the number of results times the square of `max_candidates`.

## The demo
demo/main.stet has a small tokenizer and 18 results for "crane", with a few families for their words. It puts brackets around the words that matched. It can also group the lines of a file, without families.

The demo is for plain English. It ends a sentence at each "!" and "?", and at each period that isn't between two digits.

    stet build demo/main.stet -o tmp/demo
    tmp/demo
    tmp/demo demo/cranes.txt crane cranes

## What's proved
Here a *content word* is one that isn't filler, punctuation or a query word, in any form.

`group` always returns, for any tokens, options and families. It doesn't panic or loop forever, unless memory runs out. In what it returns:
- A labeled folder has exactly the results that contain one of its phrases, within one sentence, in any form. It has at least `min_results` of them.
- Every folder has a phrase. Each phrase has at most `max_words` words, and at least one is a content word.
- No phrase crosses a sentence boundary: each is copied letter for letter from one of the sentences that you passed.
- `label()` is the whole of a folder's first phrase, with a space between its words.
- Every result is in a labeled folder or among the leftovers, and never in both. Members and leftovers are in the order of the input, with none repeated.
- A folder, and each of its phrases, covers mostly the same results as its label. So by default, more than half of a folder's members have its label.
- No two folders have mostly the same results: those that they share are at most `overlap_percent` of the larger folder. So a small folder can lie wholly inside a large one.
- There are at most `max_folders` folders, in order of their scores.
- Of the shared phrases that were found, including those beyond `max_candidates`, none is hidden while there are fewer folders than both `max_folders` and `max_candidates`, or while a folder with fewer results lies wholly inside another. Finding them all is only tested.
- There's at least one folder if `min_results` results share a content word, unless `max_folders` or `max_candidates` is 0.

`group_with_matches` always returns too, with the same grouping as `group`. In its matches:
- Each member of each folder has one match, for the first of the folder's phrases that it contains in any form.
- A match has at least one place. Its places are exactly those where the result has that phrase, in any form, within one sentence. They're in reading order, with none repeated.
- Marking the phrase's words from a place never runs past the end of that sentence.

`short_labels` can't change the grouping. Given one from `group`, with the same query, filler and families, it always returns, and:
- Each folder has a short label, and a label that fits the width is its own.
- A short label is the first words of its label, each of them whole, with nothing added. It's never empty, and has a content word.
- A label that doesn't fit is cut to the most words that fit and don't end in filler or punctuation. If that would leave no content word, it's cut just after its first content word instead. Only then is a short label too wide.

The claims are on `group`, `group_with_matches`, `short_labels` and `Folder.label`, and src/rules.stet defines their terms. The one about hidden phrases is on `select`, which chooses the folders for `group`. They take Stet's own libraries on trust. Two tokens are forms of one word if they're equal by `name_of` in src/word_keys.stet, or if the first family that lists each is the same. That name ignores case, invisible characters, the look-alikes under "How words are compared", spaces at either end, and whether an accented letter is one code point or two. Punctuation is a token whose name has no letter or numeral, and it has no family. A word is whatever you pass as one, so "the crane" as a single token isn't filler.

## What's only tested
The claims don't say that the folders are the best ones. These rules are only tested:
- Every shared phrase is found, with no filler at its ends.
- The scores, the order of a folder's phrases and their spellings are as NOTES.md and this page say.
- The right phrases merge, and the right ones are left out.
- The phrases and folders that are kept under `max_candidates` and `max_folders` are the best ones, and the right subfolder gives way to each hidden phrase.
- `name_of` ignores just what it should, so adding an invisible character to a word changes only spelling.
- Swapping a word for another of its family changes only spelling, and the order within a family changes nothing.

tests/model.tests compares the package with a plain version that has no tree, on generated searches of up to 299 results, with and without families. It compares their short labels too, at every width. tests/swapped_words.tests tries swapping words within their families, and disguising them with invisible and full-width characters. Examples cover the defaults of the options, and deep and wide trees. test/large.stet checks the answers for 50,000 results, for thousands of hidden topics, for families of 100,000 words, and for shortening labels of a million words. It prints its times, but nothing checks speed or memory.

test/importer.sh runs the four examples above in a new project, and checks what they print. slow/importer_proof.sh proves that a program which says `must not panic` can use the package, matches and short labels included. It can take over a minute, so the gate doesn't run it. The demo's tokenizer and its marks are only tested.

## What's checked at run time
`label()` and `short_labels` panic on a folder with no phrases. `group` never returns one, so that only concerns a folder that you build or edit yourself.

Nothing checks that `short_labels` is given the same query, filler and families as `group` was. It goes by those that it's given, and keeps a label whole if they leave it with only filler and query words.

Building `Options` with a number outside its range panics, so check one that comes from outside, as in `phrasefolders.ResultCount.of(n)`.
