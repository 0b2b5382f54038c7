// Lookups by a field that has a condition of its own.

import patricia { Canonical, Keyed, Question, Trie }
import ./helpers/verifying { confirm }

data Deed { lot: u32 where it > 0, owner: Text where not it.is_empty() }

const ada = Deed { lot: 17, owner: "Ada" }
const bob = Deed { lot: 17, owner: "Bob" }
const grace = Deed { lot: 18, owner: "Grace" }

fn three_deeds() -> Trie<Deed> { Trie.of([ada, bob, grace]) }

test "a field takes a value of the type that its condition is written on" {
  expect "{three_deeds().root()}"
    == "f9ae40d756194030bd56edc7a3238a8efc71ab4e737867658434b27b27bac68a"
  confirm(three_deeds(), Question<Deed>.of(u32(17)), [ada, bob])
  confirm(three_deeds(), Question<Deed>.of(u32(17), "Bob"), [bob])
}

test "a value that fails the condition matches nothing" {
  confirm(three_deeds(), Question<Deed>.of(u32(0)), [])
  confirm(three_deeds(), Question<Deed>.of(u32(17), ""), [])
}

test "a value from a record's field makes the same question as a plain one" {
  plain = Question<Deed>.of(u32(17))
  root = three_deeds().root()
  verified = root.verify_lookup(plain, [ada, bob], three_deeds().lookup_proof(plain))
  expect root.found(Question<Deed>.of(ada.lot), verified) == [ada, bob].list()
  confirm(three_deeds(), Question<Deed>.of(bob.lot, "Bob"), [bob])
  confirm(three_deeds(), Question<Deed>.of(u32(17), bob.owner), [bob])
}

// ## Against a plain comparison

// With so few values, a drawn value often equals the field, or fails its condition.
type Small = u8 where it <= 2
type Usd = Decimal(2)
type LotId = distinct u8
type Status = vacant | leased(Small)
data Corner { x: Small, y: Small }
data Handle { text: Text }

Handle is Canonical {
  fn canonical(self) -> Text { @text.lower_ascii() }
}

// A condition on a type of each kind that's keyed in its own way.
data Mixed {
  byte: u8 where it != 1,
  number: Int where it != 1,
  is_open: Bool where it,
  rate: F64 where it != 1.0,
  price: Usd where it.units != 1,
  wait: Duration where it != 1s,
  small: Small where it != 1,
  lot: LotId where it != LotId(1),
  name: Text where it != "1",
  marks: List<Small> where it.size != 1,
  sides: [Small; 2] where it[0] != 1,
  tags: Set<Small> where not it.has(1),
  status: Status where it != :leased(1),
  corner: Corner where it.x != 1,
  pair: (Small, Small) where it.0 != 1,
  handle: Handle where it.text != "A1",
}

type Allowed = Small where it != 1

fn mixed(n: Allowed) -> Mixed {
  Mixed {
    byte: n,
    number: n,
    is_open: true,
    rate: F64(n),
    price: Usd.units(n),
    wait: 1s * n,
    small: n,
    lot: LotId(n),
    name: "{n}",
    marks: List.filled(n, Small(0)),
    sides: [n, 0],
    tags: Set.of([Small(n)]),
    status: :leased(n),
    corner: Corner { x: n, y: 0 },
    pair: (n, 0),
    handle: Handle { text: "A{n}" },
  }
}

test "plain values match just the record whose fields equal them, whatever a field's type" {
  own = each(Allowed(0), 2)
  other = each(Small(0), 1, 2)
  changed = each(0..16)
  n = List<Small>.filled_by(16, at => if at == changed { other } else { own })
  asked = Question<Mixed>.of(
    u8(n[0]),
    Int(n[1]),
    n[2] == own,
    F64(n[3]),
    Usd.units(n[4]),
    1s * n[5],
    n[6],
    LotId(n[7]),
    "{n[8]}",
    List.filled(n[9], Small(0)),
    [n[10], Small(0)],
    Set.of([n[11]]),
    Status.leased(n[12]),
    Corner { x: n[13], y: 0 },
    (n[14], Small(0)),
    Handle { text: "a{n[15]}" },
  )

  expect asked.matches(mixed(own)) == (other == own)
}

data Shelf<T> { items: List<T> where not it.is_empty(), row: u8 }
type Account { id: Int where it > 0 }

Account is Keyed { may read }

test "so it is in a generic record, a lent one and a wrapped one" {
  shelf = Shelf<u16> { items: [7], row: 1 }
  expect Question<Shelf<u16>>.of([u16(7)].list()).matches(shelf)
  expect Question<Shelf<u16>>.of(shelf.items).matches(shelf)
  expect Question<Account>.of(17).matches(Account { id: 17 })
  expect Question<Frozen<Deed>>.of(u32(17)).matches(Frozen.of(ada))
}
