// Switches a ladder of a million keys between two choices of settings. The report only counts
// builds, so it wouldn't show a switch that had come to look at every entry.
import ladder { Entry, Ladder, Settings }

const keys = 1_000_000
const switches = 10_000
const other = Settings { buffer_size: 64, growth: 8, max_dead_percent: 50 }

unique type Voucher { cents: Int }

type Vouchers = Ladder<Int, Voucher, Size>

fn count_entries(entries: [Entry<Int, Voucher>]) -> Size { entries.size }

fn check_switching(what: Str, edit vouchers: Vouchers) {
  before = vouchers.report()
  start = Clock.monotonic()
  for _ in 0..switches {
    vouchers.change_settings(other)
    vouchers.change_settings(Settings {})
  }

  time = Clock.monotonic() - start
  Console.print("{switches.with_commas()} switches there and back, {what}: {time}")
  if time >= 1s { panic("switching is too slow") }
  if vouchers.report() != before { panic("switching altered the report") }
  if vouchers.size() != keys { panic("the ladder has {vouchers.size()} keys") }
  for key in 0..keys {
    if vouchers.get(key)?.cents != key { panic("key {key} lost its value") }
  }
}

fn main() {
  var loaded = Vouchers.new(count_entries)
  loaded.put_all(List.filled_by(keys, key => (key, Voucher { cents: key })))
  check_switching("with one rung", edit loaded)

  // This one has several rungs on a level of the other settings, so its first switch has to merge.
  var grown = Vouchers.new(count_entries)
  for key in 0..keys { grown.put(key, Voucher { cents: key }) }
  grown.change_settings(other)
  grown.change_settings(Settings {})
  if not (0 < grown.report().costs.bulk.entries < keys) { panic("it should merge just some rungs") }
  check_switching("with {grown.report().rungs.size} rungs", edit grown)
}
