// Year letters, as in 2001a and 2001b.

// Takes the looks of the works in bibliography order. Returns each one's rank among those that look
// the same, counting from 1, or 0 if it's the only one.
pub fn ranks(looks: [Text]) -> List<Size> {
  claim result.size == looks.size

  // Of two works that look alike, both get a letter, and the one listed first gets the earlier.
  claim every late in 0..looks.size {
    every early in 0..late {
      if looks[early] == looks[late] { 1 <= result[early] < result[late] }
    }
  }

  // No letter is skipped, and a work that looks like no other gets none.
  claim every at in 0..looks.size {
    result[at]
      == if looks.count_of(looks[at]) == 1 { 0 } else { looks[..at].count_of(looks[at]) + 1 }
  }

  var counts = Map<Text, Size>(), found = List<Size>()
  for done, look in looks {
    invariant found.size == done
    invariant every other: Text { (counts.get(other) else 0) == looks[..done].count_of(other) }
    invariant every at in 0..done { found[at] == looks[..at].count_of(looks[at]) + 1 }
    invariant every at in 0..done { found[at] <= (counts.get(looks[at]) else 0) }
    invariant every late in 0..done {
      every early in 0..late {
        if looks[early] == looks[late] { found[early] < found[late] }
      }
    }

    rank = (counts.get(look) else 0) + 1
    counts[look] = rank
    found.push(rank)
  }

  List.filled_by(looks.size, at => if counts[looks[at]] == 1 { 0 } else { found[at] })
}

// Counts a to z, and then aa, ab and so on. Rank 0 has no letter.
pub fn spell(rank: Size) -> Text {
  claim place_in_alphabet(result) == rank
  claim every byte in result.bytes { byte is 'a'..='z' }
  claim result.is_empty() == (rank == 0)

  if rank == 0 { return "" }
  "{spell((rank - 1) / 26)}{Char(u8('a') + u8((rank - 1) % 26))}"
}

// Reads a letter back, so that a is 1, z is 26 and aa is 27.
pub spec fn place_in_alphabet(letter: [u8]) -> Int {
  last = letter.last() else return 0
  26 * place_in_alphabet(letter[..letter.size - 1]) + Int(last) - Int('a') + 1
}

expect ranks(["x", "y", "x", "z", "y", "x"]) == [1, 1, 2, 0, 2, 3]

expect [0, 1, 26, 27, 52, 53, 702, 703].map(rank => spell(rank))
  == ["", "a", "z", "aa", "az", "ba", "zz", "aaa"]

test "each letter comes after the one before" (rank: u32) {
  (letter, next) = (spell(rank), spell(Int(rank) + 1))
  expect (letter.size, letter) < (next.size, next)
}
