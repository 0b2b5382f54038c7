import ./tests/helpers/keys { hex_key, keys_agree }
import ./tests/helpers/records { Handle }

type Usd = Decimal(2)

test "each kind of number has a fixed width" {
  expect hex_key((i8(-1), i16(-2), i32(-3))) == "ff" + "fffe" + "fffffffd"
  expect hex_key(-4) == "fffffffffffffffc"
  expect hex_key(i128(-5)) == "fffffffffffffffffffffffffffffffb"
  expect hex_key((true, false, Char('A'))) == "01" + "00" + "00000041"
  expect hex_key((F32(1.0), F64(-2.0))) == "3f800000" + "c000000000000000"
  expect hex_key<Usd>(2.56) == "0000000000000100"
}

type Price = Usd where it > 0
type Sheet { rows: List<Text> }
type Row = index of Sheet.rows

test "a refined type, an index and a borrow are keyed like what they stand for" {
  expect hex_key<Price>(2.56) == hex_key(256) and hex_key<Size>(7) == hex_key(7)
  expect hex_key(Row(7)) == hex_key(7)
  expect hex_key<Str>("ab") == hex_key<Text>("ab") and hex_key("ab".bytes) == hex_key("ab")
}

test "the two zeros share a key, and so do all NaNs" {
  expect hex_key(F64.from_bits(1 << 63)) == hex_key(0.0)
  expect hex_key(F32.from_bits(1 << 31)) == hex_key(F32(0.0))
  expect hex_key(F64.from_bits(0xfff0_0000_0000_0001)) == "7ff8000000000000"
  expect hex_key(F32.from_bits(0xff80_0001)) == "7fc00000"
}

test "times and ids are keyed by their numbers" {
  expect hex_key((1ms, Moment.from_ms(2))) == "00000000000003e8" + "00000000000007d0"
  expect hex_key(time.Date.read("1970-01-03") else panic("a date")) == "0000000000000002"
  expect hex_key(time.TimeOfDay.read("00:00:01") else panic("a time")) == "00000000000003e8"
  expect hex_key(time.Timestamp.read("1970-01-01T00:00:01.000000002Z") else panic("a time"))
    == "0000000000000001" + "0000000000000002"
  expect hex_key(uuid.Uuid.read("00112233-4455-6677-8899-aabbccddeeff") else panic("an id"))
    == "00112233445566778899aabbccddeeff"
}

test "a Set's or a Map's key doesn't depend on its order, and a Deque's does" {
  expect hex_key(Set.of([u8(2), 1]))
    == "0000000000000002" + "0000000000000001" + "01" + "0000000000000001" + "02"
  expect hex_key(Map.of_pairs([(1, 5), (2, 6)])) == hex_key(Map.of_pairs([(2, 6), (1, 5)]))
  expect hex_key(Map.of_pairs([(1, 5), (2, 6)])) != hex_key(Map.of_pairs([(1, 6), (2, 5)]))
  expect hex_key(Map.of_pairs([(u8(2), u8(5)), (1, 6)]))
    == "0000000000000002" + "0000000000000002" + "0106" + "0000000000000002" + "0205"

  var forward = Deque<Int>(), backward = Deque<Int>()
  for n in [1, 2] {
    forward.push_back(n)
    backward.push_front(n)
  }

  expect hex_key(forward) != hex_key(backward)
}

data Assorted { wide: i128, price: Usd, at: Moment, seen: Set<Bool>, stock: Map<Bool, Text> }

test "unequal values' keys differ, and neither starts with the other" (a: Assorted, b: Assorted) {
  expect keys_agree(a.wide, b.wide) and keys_agree(a.price, b.price) and keys_agree(a.at, b.at)
  expect keys_agree(a.seen, b.seen) and keys_agree(a.stock, b.stock) and keys_agree(a, b)
}

// Values that are drawn apart differ everywhere, so this also changes one field at a time.
test "so do those of dates and times of day" (
  a: time.Date,
  b: time.Date,
  c: time.TimeOfDay,
  d: time.TimeOfDay,
) {
  expect keys_agree(a, b) and keys_agree(c, d)
  for (year, month, day) in [
    (b.year, a.month, a.day),
    (a.year, b.month, a.day),
    (a.year, a.month, b.day),
  ] {
    if time.Date.of(year, month, day) is some(near) { expect keys_agree(a, near) }
  }

  expect keys_agree(c, time.TimeOfDay { ..c, hour: d.hour })
  expect keys_agree(c, time.TimeOfDay { ..c, minute: d.minute })
  expect keys_agree(c, time.TimeOfDay { ..c, second: d.second })
  expect keys_agree(c, time.TimeOfDay { ..c, ms: d.ms })
}

test "so do those of timestamps and durations" (a: Int, b: Int, c: Duration, d: Duration) {
  stamp = time.Timestamp.from_nanos(a)
  for nanos in [a, b, a ^ 1, a -% 1_000_000_000] {
    expect keys_agree(stamp, time.Timestamp.from_nanos(nanos))
  }

  expect keys_agree(c, d) and keys_agree(c, c + 1us)
}

test "so do those of ids" (a: uuid.Uuid, b: uuid.Uuid) {
  expect keys_agree(a, b) and keys_agree(a, uuid.Uuid { high: a.low, low: a.high })
  expect keys_agree(a, uuid.Uuid { ..a, high: b.high })
    and keys_agree(a, uuid.Uuid { ..a, low: b.low })
}

// Pushes the items before `split` at the front and the rest at the back, so the layout varies.
fn deque_of(items: [Text], split: Size) -> Deque<Text> {
  var deque = Deque<Text>()
  front = items.first_items(split)
  for item in reverse front { deque.push_front(item) }
  for item in items[front.size..] { deque.push_back(item) }
  deque
}

test "a Deque's key goes by its items, and not by their layout" (
  a: List<Text>,
  b: List<Text>,
  split: u8,
) {
  expect hex_key(deque_of(a, split)) == hex_key(deque_of(a, 0))
  expect hex_key(deque_of(a, split)) == hex_key(a.map(item => keyed.key(item)))
  for other in [b, a + b, a.reversed()] {
    expect keys_agree(deque_of(a, split), deque_of(other, 0))
  }
}

test "a Set's or a Map's key goes by what it has now" (entries: List<(Text, Text)>, gone: Text) {
  var map = Map.of_pairs(entries), backward = Map<Text, Text>()
  for entry in reverse map.entry_list() { backward[entry.key] = entry.value }
  expect hex_key(backward) == hex_key(map)
  expect hex_key(Set.of(backward.keys())) == hex_key(Set.of(map.keys()))

  backward[gone] = gone
  expect keys_agree(backward, map) and keys_agree(Set.of(backward.keys()), Set.of(map.keys()))
  _ = backward.swap_remove(gone)
  _ = map.swap_remove(gone)
  expect hex_key(backward) == hex_key(map)
}

test "floats have equal keys when they're equal, or both NaN" (a: F64, b: F64, c: F32, d: F32) {
  expect (hex_key(a) == hex_key(b)) == (a == b or (a.is_nan() and b.is_nan()))
  expect (hex_key(c) == hex_key(d)) == (c == d or (c.is_nan() and d.is_nan()))
}

test "a type with its own equality is keyed by its canonical form" (a: Handle, b: Handle) {
  expect hex_key(Handle("Ada")) == hex_key(Handle("aDA"))
  expect keys_agree(a, b)
}

data Title { lot: u32, agent: Handle? }

test "a form gives the key of the field that it's in" {
  expect hex_key(Title { lot: 18, agent: Handle("Ada") })
    == "00000012000000010000000000000003616461"
}
