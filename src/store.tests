fn store_of(keys: [Str]) -> Store<Text, Int> {
  var store = Store<Text, Int>.new()
  for number, key in keys { _ = store.put(key, number) }
  store
}

test "a replaced entry stays in its place, dead" {
  var store = store_of(["a", "b"])
  expect store.put("a", 7) == 0
  expect store.get("a") == 7 and store.get("b") == 1
  expect store.live == [false, true, true] and store.entries[0].value == 0
}

test "a key can only be hidden once" {
  var store = store_of(["a", "b"])
  expect store.hide("b") == 1
  expect store.hide("b") is none and store.get("b") is none
  expect store.live == [true, false]
}

test "a sweep drops the dead from its start on, and still finds the entries that it moved" {
  var store = store_of(["a", "b", "c", "d", "e", "f"])
  for key in ["a", "c", "f"] { _ = store.hide(key) }
  expect store.sweep(2, 6) == 2
  expect store.entries.map(entry => entry.key) == ["a", "b", "e", "d"]
  expect store.live == [false, true, true, true]
  expect store.get("b") == 1 and store.get("d") == 3 and store.get("e") == 4
}

test "a sweep of the middle keeps the later entries in order, dead or alive, and still finds them" {
  var store = store_of(["a", "b", "c", "d", "e", "f", "g", "h"])
  for key in ["a", "b", "d", "g"] { _ = store.hide(key) }
  expect store.sweep(1, 5) == 2
  expect store.entries.map(entry => entry.key) == ["a", "e", "c", "f", "g", "h"]
  expect store.live == [false, true, true, true, false, true]
  expect store.get("c") == 2 and store.get("e") == 4 and store.get("f") == 5 and store.get("h") == 7
}

test "every key is found after a sweep of the middle, whether few entries move or many" {
  var store = Store<Int, Int>.new()
  for key in 0..100 { _ = store.put(key, key) }
  start = each(0, 50, 92, 96)
  for key in [start, start + 2, 99] { _ = store.hide(key) }
  expect store.sweep(start, start + 3) == 2
  for key in 0..100 {
    expect store.get(key) == if [start, start + 2, 99].has(key) { none } else { some(key) }
  }
}

test "a rotation keeps each run in order, dead or alive, and still finds the entries" {
  var store = store_of(["a", "b", "c", "d", "e", "f", "g"])
  _ = store.hide("c")
  expect store.put("f", 7) == 5
  store.rotate(1, 3, 6)
  expect store.entries.map(entry => entry.key) == ["a", "d", "e", "f", "b", "c", "g", "f"]
  expect store.live == [true, true, true, false, true, false, true, true]
  expect store.get("b") == 1 and store.get("d") == 3 and store.get("f") == 7
  expect store.get("c") is none
}
