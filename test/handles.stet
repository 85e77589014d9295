// Makes every call on values that have a cleanup, so that `stet prove` proves the package's claims
// for those too, as an importer's release has to. The prover sees less of the code that may run a
// cleanup, so it needs more of that to be said in claims. Only `subtracting_query` is left out,
// since it copies values.
import ladder { Entry, Ladder, Settings }

unique type Handle { id: Int } cleanup close(id)
  claim @id > 0

fn close(id: Int) { Console.print("closed {id}") }

fn count_entries(entries: [Entry<Int, Handle>]) -> Size { entries.size }

fn main() {
  var handles = Ladder<Int, Handle, Size>.new(count_entries)
  handles.put(1, Handle { id: 1 })
  handles.put_all([(2, Handle { id: 2 }), (3, Handle { id: 3 })])
  handles.change_settings(Settings { buffer_size: 1 })
  handles.remove(2)
  handles.compact()

  var seen = handles.query(0, (size, _) => size, (a, b) => a + b)
  handles.visit(edit seen, (edit count, size, _) => count += size, (edit count, _) => count += 1)
  handles.each((_, _) => seen += 1)
  if seen != 3 * handles.size() or handles.report().keys != 2 { panic("a handle was miscounted") }
  if handles.has(2) or handles.get(3)?.id != 3 { panic("the wrong handle was removed") }
}
