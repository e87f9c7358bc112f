// A set of results, with one bit for each position.
//
// This is used in place of `BitSet` where folders are compared, since a proof can't tell what a
// `BitSet`'s counts are.

import bitset { BitSet }

import ./rules { lists }

pub type ResultSet { words: List<u64> }

pub fn ResultSet.of(positions: [Size]) -> ResultSet {
  claim every position: Int { result.has(position) == lists(positions, position) }

  var set = ResultSet { words: [] }
  for position in positions { set.add(position) }

  set
}

fn ResultSet.add(edit self, position: Size) {
  claim every other: Int { @has(other) == (other == position or (old self).has(other)) }

  @words.grow_to(position / 64 + 1, 0)
  @words[position / 64] |= u64(1) << (position % 64)
}

pub fn ResultSet.union(self, other: ResultSet) -> ResultSet {
  claim every position: Int {
    result.has(position) == (@has(position) or other.has(position))
  }

  var words = copy @words
  words.grow_to(other.words.size, 0)
  for i, word in other.words { words[i] |= word }

  ResultSet { words }
}

// Returns the positions in ascending order.
pub fn ResultSet.list(self) -> List<Size> {
  claim result == @items()

  positions = BitSet.of_words(@words).list()
  proof same_members_sorted(positions, @items(), (a, b) => a < b)
  positions
}

pub fn ResultSet.count(self) -> Size {
  claim result == @items().size

  @count_shared(self)
}

// Returns how many results are in both sets.
pub fn ResultSet.count_shared(self, other: ResultSet) -> Size {
  claim result == @items().count(position => other.items().has(position))
  claim result == other.items().count(position => @items().has(position))

  size = min(@words.size, other.words.size)
  var total = 0
  for i in 0..size {
    // The total is the number of shared positions in the words so far.
    invariant total == shared_below(self, other, i * 64)

    proof word_is_counted(self, other, i)
    total += (@words[i] & other.words[i]).count_ones()
  }

  // That's the same number whichever set's items are counted.
  proof shared_items(self, other)
  proof shared_items(other, self)
  total
}

pub spec fn ResultSet.has(self, position: Int) -> Bool {
  0 <= position < @words.size * 64 and has_bit(@words[position / 64], position % 64)
}

// The positions in the set, in ascending order.
pub spec fn ResultSet.items(self) -> [Int] {
  claim every position: Int { result.has(position) == @has(position) }
  claim result.strictly_sorted((a, b) => a < b)

  range_list(0, @words.size * 64).filter(position => @has(position))
}

spec fn shared_below(a: ResultSet, b: ResultSet, end: Int) -> Int {
  range_list(0, end).count(position => a.has(position) and b.has(position))
}

proof fn word_is_counted(a: ResultSet, b: ResultSet, i: Int) {
  require 0 <= i < a.words.size, i < b.words.size
  claim shared_below(a, b, i * 64 + 64)
    == shared_below(a, b, i * 64) + (a.words[i] & b.words[i]).count_ones()

  both = a.words[i] & b.words[i]
  ones_are_bits(both)
  bits_are_counted(a, b, i, 64)
}

proof fn ones_are_bits(word: u64) {
  claim word.count_ones() == range_list(0, 64).count(bit => has_bit(word, bit))
}

proof fn bits_are_counted(a: ResultSet, b: ResultSet, i: Int, bits: Int) {
  require 0 <= i < a.words.size, i < b.words.size, 0 <= bits <= 64
  claim shared_below(a, b, i * 64 + bits)
    == shared_below(a, b, i * 64)
      + range_list(0, bits).count(bit => has_bit(a.words[i] & b.words[i], bit))

  if bits > 0 { bits_are_counted(a, b, i, bits - 1) }
}

proof fn shared_items(a: ResultSet, b: ResultSet) {
  claim a.items().count(position => b.items().has(position))
    == shared_below(a, b, min(a.words.size, b.words.size) * 64)

  shared_items_below(a, b, a.words.size * 64)
}

proof fn shared_items_below(a: ResultSet, b: ResultSet, end: Int) {
  require 0 <= end <= a.words.size * 64
  claim range_list(0, end).filter(position => a.has(position)).count(position => b.has(position))
    == shared_below(a, b, min(end, b.words.size * 64))

  if end > 0 { shared_items_below(a, b, end - 1) }
}
