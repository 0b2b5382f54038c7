import ./canonical { Canonical }
import ./tests/helpers/titles { Title }

// With so few values, two random deeds often agree on their leading fields.
type Letter = u8 where it <= 1
data Deed { district: List<Letter>, lot: Letter, owner: Text }

test "a record matches exactly when its leading fields equal the values" (a: Deed, b: Deed) {
  expect Question<Deed>.of(a.district).matches(b) == (a.district == b.district)
  expect Question<Deed>.of(a.district, a.lot).matches(b)
    == (a.district == b.district and a.lot == b.lot)
  expect Question<Deed>.of(a.district, a.lot, a.owner).matches(b) == (a == b)
  expect Question<Deed>.of(a.district, a.lot, a.owner).matches(a)
}

test "a text matches whole, and never by its start" {
  asked = each("", "Nor", "North", "Northgate")
  expect Question<(Text, u8)>.of(asked).matches(("North", 1)) == (asked == "North")
}

data Handle { text: Text }

Handle is Canonical {
  fn canonical(self) -> Text { @text.lower_ascii() }
}

test "values are compared as keys count equality" {
  ada = Question<(Handle, u16)>.of(Handle { text: "ADA" })
  expect ada.matches((Handle { text: "Ada" }, 2025))
  expect ada == Question<(Handle, u16)>.of(Handle { text: "ada" })
  expect Question<(F64, u8)>.of(-0.0).matches((0.0, 1))
  expect Question<(F64, u8)>.of(0.0 / 0.0).matches((-(0.0 / 0.0), 1))
}

type Status = vacant | leased(Text)

test "a field may be a variant or a tuple" {
  leased = Question<(Status, u8)>.of(Status.leased("Ada"))
  expect leased.matches((:leased("Ada"), 1))
  expect not leased.matches((each(Status.vacant, :leased("Adam")), 1))

  corner = Question<((u8, u8), u8)>.of((u8(1), u8(2)))
  expect corner.matches(((1, 2), 3)) and not corner.matches(((1, 3), 2))
}

type Signed = Title where not it.owner.is_empty()

test "a wrapper is asked by the fields of the record inside" {
  title = Title { lot: 17, owner: "Ada" }
  expect Question<Signed>.of(u32(17)).matches(title)
  expect Question<Frozen<Title>>.of(u32(17)).matches(Frozen.of(title))
  expect not Question<Box<Title>>.of(u32(18)).matches(Box.of(title))
}

data Unit {}

test "a further value makes another question, even if its key is empty" {
  expect Question<(u8, Unit)>.of(u8(1)) != Question<(u8, Unit)>.of(u8(1), Unit {})
}
