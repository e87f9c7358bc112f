// How the plain version and the checks compare the words of a drawn search, without the package.

pub const query: List<Text> = ["CRANE", "of"]
pub const filler: List<Text> = ["The", "of"]

// `heads` has each word of a family, in lower case, and the one word that stands for that family.
pub data Language { families: List<List<Text>>, heads: Map<Text, Text> }

pub fn Language.new(families: [List<Text>]) -> Language {
  var heads = Map<Text, Text>()
  for family in families {
    own = family.map(word => word.lower_ascii()).filter(word => word != "," and not heads.has(word))
    for word in own { heads[word] = own[0] }
  }

  Language { families, heads }
}

pub fn Language.head(self, word: Str) -> Text {
  lower = word.lower_ascii()
  @heads.get(lower) else lower
}

pub fn Language.plain(self, words: [Text]) -> List<Text> { words.map(word => @head(word)) }

pub fn Language.is_filler(self, head: Str) -> Bool {
  head == "," or filler.any(word => @head(word) == head)
}

pub fn Language.is_query(self, head: Str) -> Bool {
  not @is_filler(head) and query.any(word => @head(word) == head)
}

pub fn Language.is_content(self, head: Str) -> Bool { not @is_filler(head) and not @is_query(head) }
