// The index is just the keys that it was built from.
type Letters = Layout<Char, Int, Text>

fn spell(entries: [Entry<Char, Int>]) -> Text { entries.map(entry => "{entry.key}").join("") }

// Makes a rung of each word, and leaves the letters of `buffer` in the buffer.
fn layout_of(words: [Str], buffer: Str) -> Letters {
  var layout = Letters.new(spell, growth: 2)
  for word in words {
    for letter in word.chars { _ = layout.put(letter, 0) }
    layout.rebuild_from(layout.rungs.size)
  }

  for letter in buffer.chars { _ = layout.put(letter, 0) }
  layout
}

fn indexes(layout: Letters) -> List<(Text, Size)> {
  layout.rungs.map(rung => (rung.built.index, rung.dead))
}

test "a death is counted against the rung that holds the entry" {
  var layout = layout_of(["abc", "de"], "")
  expect layout.remove('c') and not layout.remove('c')
  expect not layout.put('d', 1) and layout.remove('e')
  expect indexes(layout) == [("abc", 1), ("de", 2)] and spell(layout.buffer()) == "d"
}

test "the buffer keeps no dead entries" {
  var layout = layout_of(["a"], "bcd")
  expect not layout.put('c', 1) and layout.remove('b')
  expect spell(layout.buffer()) == "dc" and layout.store.get('c') == 1
}

test "a rebuild takes in the later rungs and the buffer, and leaves the earlier rungs alone" {
  var layout = layout_of(["abc", "de", "f"], "g")
  expect layout.remove('a') and layout.remove('d')
  expect layout.live_from(1) == 3
  layout.rebuild_from(1)
  expect indexes(layout) == [("abc", 1), ("gef", 0)] and layout.buffer().is_empty()
}

test "no rung is made of nothing" {
  var layout = layout_of(["ab", "c"], "")
  expect layout.remove('c')
  layout.rebuild_from(1)
  expect indexes(layout) == [("ab", 0)]
}

test "a rebuild in the middle leaves the rungs on both sides, and the buffer, with their indexes" {
  var layout = layout_of(["ab", "cde", "fg", "hi"], "jk")
  expect layout.index_buffer() == 2
  expect layout.remove('a') and layout.remove('c') and layout.remove('h')
  expect layout.rebuild_between(1, 3) == 4
  expect indexes(layout) == [("ab", 1), ("gdef", 0), ("hi", 1)]
  expect layout.rungs.all(rung => {
    spell(layout.store.entries[rung.start..rung.end]) == rung.built.index
  })

  expect spell(layout.buffer()) == "jk" and layout.buffer_index?.index == "jk"
}

test "a rung in the middle with nothing live just goes" {
  var layout = layout_of(["ab", "c", "d"], "e")
  expect layout.remove('c')
  expect layout.rebuild_between(1, 2) == 0
  expect indexes(layout) == [("ab", 0), ("d", 0)] and spell(layout.store.entries) == "abde"
}

test "a new growth reaches each rung's indexes of the dead, and later ones are built by it" {
  var layout = layout_of(["abcde", "fghi"], "")
  for letters in ["abfg", "ch"] {
    for letter in letters.chars { expect layout.remove(letter) }
    for number in 0..2 { expect layout.index_dead(number) == letters.size / 2 }
  }

  layout.set_growth(4)
  expect layout.rungs.all(rung => rung.dead_indexes.indexes.size == 1)
  expect layout.index_dead(0) == 3 and indexes(layout) == [("abcde", 3), ("fghi", 3)]
}

test "rungs that change places keep their entries and their indexes, and so does the buffer" {
  var layout = layout_of(["ab", "cde", "fg", "h", "ij"], "k")
  expect layout.remove('d') and layout.index_dead(1) == 1 and layout.index_buffer() == 1
  layout.rotate(1, 2, 4)
  expect indexes(layout) == [("ab", 0), ("fg", 0), ("h", 0), ("cde", 1), ("ij", 0)]
  expect layout.rungs.all(rung => {
    spell(layout.store.entries[rung.start..rung.end]) == rung.built.index
  })

  expect layout.index_dead(3) == 0 and layout.buffer_index?.index == "k"
  expect layout.remove('e') and layout.index_dead(3) == 2
  expect layout.rungs[3].dead_indexes.indexes.map(dead => dead.built.index) == ["de"]
}
