import ./tests/helpers/keys { hex_key, keys_agree }

data Parcel { lot: u16, owner: Text, area: u32 }
type Status = vacant | leased(Text, u8) | sold
type Percent = u8 where it <= 100
type LotId = distinct u16

test "a record's key is its fields in order, at fixed widths, with a length before text" {
  expect hex_key(Parcel { lot: 258, owner: "Zoë", area: 7 })
    == "0102" + "0000000000000004" + "5a6fc3ab" + "00000007"
  expect hex_key((u8(1), u64(2))) == "01" + "0000000000000002"
}

test "a case's key is its position and then its values" {
  expect hex_key(Status.vacant) == "00000000"
  expect hex_key(Status.leased("a", 9)) == "00000001" + "000000000000000161" + "09"
  expect hex_key(Status.sold) == "00000002"
  expect hex_key<u8?>(none) == "00000000"
  expect hex_key<u8?>(5) == "00000001" + "05"
}

test "a list has a length, and an array doesn't" {
  expect hex_key<List<u16>>([1, 2]) == "0000000000000002" + "00010002"
  expect hex_key<[u16; 2]>([1, 2]) == "00010002"
}

test "a wrapper has the key of what it holds" {
  expect hex_key<Percent>(100) == "64"
  expect hex_key(LotId(3)) == "0003"
  expect hex_key(Box.of(u8(4))) == "04" and hex_key(Frozen.of(u8(4))) == "04"
}

data Name { first: Text, last: Text }

test "moving the boundary between two fields changes the key" {
  expect key(Name { first: "ab", last: "c" }) != key(Name { first: "a", last: "bc" })
  expect key<List<List<u8>>>([[1], []]) != key<List<List<u8>>>([[], [1]])
  expect key<u8??>(none) != key<u8??>(some(none))
}

type Outline = item(u8) | group(List<Outline>)
data Mixed { parcel: Parcel?, status: Status, outline: Outline, pair: [Percent; 2], id: LotId }

test "unequal records' keys differ, and neither starts with the other" (a: Mixed, b: Mixed) {
  expect keys_agree(a, b)
  expect keys_agree(a, Mixed { ..a, parcel: b.parcel })
  expect keys_agree(a, Mixed { ..a, status: b.status })
  expect keys_agree(a, Mixed { ..a, outline: b.outline })
  expect keys_agree(a, Mixed { ..a, pair: b.pair })
  expect keys_agree(a, Mixed { ..a, id: b.id })
}
