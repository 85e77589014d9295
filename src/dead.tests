// A rung of letters. Each index is just the letters that it was built from.
type Letters {
  entries: List<Entry<Char, Int>>,
  live: List<Bool>,
  growth: Growth,
  dead: DeadIndexes<Char, Int, Text> = DeadIndexes.new(),
}

fn spell(entries: [Entry<Char, Int>]) -> Text { entries.map(entry => "{entry.key}").join("") }

fn Letters.new(growth: Growth = 2) -> Letters {
  entries = "abcdefghijklmnop".char_list().map(key => Entry { key, value: 0 })
  Letters { entries, live: List.filled(entries.size, true), growth }
}

fn Letters.kill(edit self, letters: Str) {
  for letter in letters.chars {
    position = Int(letter) - Int('a')
    @live[position] = false
    @dead.note_death(position)
  }
}

fn Letters.catch_up(edit self) -> ignorable Size {
  @dead.catch_up(@entries, @live, Builder.new(spell), @growth)
}

fn Letters.indexes(self) -> List<Text> {
  expect @dead.indexes.all(
    index => spell(@dead.copies[index.start..index.end]) == index.built.index
  )
  @dead.indexes.map(index => index.built.index)
}

test "nothing is kept until the first index, which takes in every death so far" {
  var rung = Letters.new()
  rung.kill("pca")
  expect rung.dead.positions.is_empty()
  expect rung.catch_up() == 3 and rung.indexes() == ["acp"]
  expect rung.catch_up() == 0 and rung.indexes() == ["acp"]
}

test "indexes fill like the digits of a counter" {
  var twos = Letters.new(), threes = Letters.new(growth: 3)
  for letter in "ponmlkjihgfedc".chars {
    twos.kill("{letter}")
    twos.catch_up()
    threes.kill("{letter}")
    threes.catch_up()
  }

  expect twos.indexes() == ["ponmlkji", "hgfe", "dc"]
  expect threes.indexes() == ["ponmlkjih", "gfe", "dc"]
}

test "many deaths take one build, along with each index that they reach" {
  var rung = Letters.new()
  for letters in ["abcdefgh", "ij", "k"] {
    rung.kill(letters)
    expect rung.catch_up() == letters.size
  }

  rung.kill("pl")
  expect rung.catch_up() == 5 and rung.indexes() == ["abcdefgh", "ijkpl"]
}

fn Letters.set_growth(edit self, growth: Growth) {
  @growth = growth
  @dead.fit_to(growth)
}

fn with_indexes(words: [Str]) -> Letters {
  var rung = Letters.new()
  for letters in words {
    rung.kill(letters)
    rung.catch_up()
  }

  rung
}

test "a new growth keeps every index if each still has its own level" {
  var rung = with_indexes(["abcdefghi", "jklm", "n"])
  rung.set_growth(3)
  expect rung.indexes() == ["abcdefghi", "jklm", "n"] and rung.catch_up() == 0
}

test "indexes that lose their level are freed, with their copies, until the next build" {
  var rung = with_indexes(["abcdefghi", "jk", "l"])
  rung.set_growth(4)
  expect rung.indexes() == ["abcdefghi", "jk"] and rung.dead.copies.size == 11
  rung.set_growth(10)
  expect rung.indexes() == ["abcdefghi"] and rung.dead.copies.size == 9
  rung.kill("p")
  rung.set_growth(2)
  expect rung.catch_up() == 4 and rung.indexes() == ["abcdefghi", "jklp"]
}
