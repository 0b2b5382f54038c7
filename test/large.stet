// Runs a wide trie and a deep one through the package, at sizes that generated tests don't reach.

import bytes
import patricia { Keyed, Question, Trie }
import ./helpers/timing { quickest_of, time_of }

// Scattered lots are u64s, and the known root of a million consecutive ones is for u32s.
data Title<Lot> { lot: Lot, owner: Text }

// The multiplier scatters the lots over all 64 bits.
fn title(number: Int) -> Title<u64> {
  Title { lot: u64(number) *% 0x9e37_79b9_7f4a_7c15, owner: "Owner {number}" }
}

// Keys that differ in one byte each share ever longer prefixes, so each adds two levels.
fn one_hot(size: Size, at: Int) -> List<u8> { List.filled_by(size, i => u8(Int(i == at))) }

fn check<T: Keyed + Copy>(records: [T], absent: T) {
  trie = Trie.of(records)
  root = trie.root()
  if trie.size != records.size { panic("a record was lost") }

  var backward = Trie<T>.of(records[100..].reversed())
  for record in reverse records[..100] { _ = backward.insert(record) }
  if backward.root() != root { panic("the order changed the root") }

  for at in 0..records.size by 100 {
    :inclusion(inclusion) = trie.proof_for(records[at]) else panic("a record is missing")
    _ = root.verify_inclusion(records[at], inclusion)
  }

  :exclusion(exclusion) = trie.proof_for(absent) else panic("a stranger is present")
  _ = root.verify_exclusion(absent, exclusion)

  for record in records.last_items(100) {
    if not backward.remove(record) { panic("a record wasn't removed") }
  }

  if backward.root() != Trie.of(records[..records.size - 100]).root() {
    panic("the removals left another root than the other records have")
  }
}

// Once a trie is built, no call about a small record may read a large one, wherever that is. One
// that did would take a good part of the time that the trie took to build.
fn check_small_queries_stay_quick(large_lots: [u64]) {
  small = Title<u64> { lot: 0x1000, owner: "Ada" }
  var records = large_lots.map(lot => Title { lot, owner: "x".repeat(2_000_000) })
  records.push(small)
  var trie = Trie<Title<u64>>.new()
  build_time = time_of(() => { trie = Trie.of(records) })

  // The paths end at each large leaf, beside one, within an extension and at the small leaf.
  for lot in large_lots + [0x3, 0x200, 0x1000, 1 << 60] {
    query = Title { lot, owner: "Ada" }
    quickest = quickest_of(10, () => {
      _ = (trie.has(query), trie.root(), trie.proof_for(query), trie.insert(small))
      _ = trie.lookup_proof(Question<Title<u64>>.of(lot))
    })

    if quickest > build_time / 20 { panic("a small query is slow at lot {lot}") }
  }
}

data Plot { zone: u8, n: u32 }

// A proof that read its matches would take a good part of the time that a trie of them takes.
fn check_a_lookup_of_many() {
  plots = List.filled_by(1_000_000, n => Plot { zone: u8(n % 10), n: u32(n) })
  trie = Trie.of(plots)
  asked = Question<Plot>.of(u8(3))
  matches = plots.filter(plot => plot.zone == 3)
  shown = trie.lookup_proof(asked)
  if bytes.encode(shown).size >= 2000 { panic("the proof is too large") }

  build_time = quickest_of(3, () => { _ = Trie.of(matches) })
  if quickest_of(10, () => { _ = trie.lookup_proof(asked) }) > build_time / 100 {
    panic("the proof is slow to make")
  }

  check_time = quickest_of(3, () => {
    verified = trie.root().verify_lookup(asked, matches, shown) catch e { panic("rejected: {e}") }
    if trie.root().found(asked, verified)?.size != 100_000 { panic("a match was lost") }
  })

  if check_time > build_time * 4 { panic("the list is slow to check") }

  var short = copy matches
  _ = short.remove(54_321)
  _ = trie.root().verify_lookup(asked, short, shown) catch :wrong_list { return }
  panic("a match was left out")
}

// The verifier builds a tree as deep as the matches make it.
fn check_a_deep_lookup() {
  records = List.filled_by(2000, at => (u8(at % 2), one_hot(2000, at)))
  trie = Trie.of(records)
  asked = Question<(u8, List<u8>)>.of(u8(1))
  _ = trie.root()
    .verify_lookup(asked, records.filter(record => record.0 == 1), trie.lookup_proof(asked))
}

fn check_removals_from_a_million() {
  titles = List.filled_by(1_000_000, lot => Title { lot: u32(lot), owner: "Ada" })
  sold = titles.filter(record => record.lot % 16 == 0)
  var trie = Trie.of(titles)
  full = trie.root()

  removing = time_of(() => {
    for record in sold {
      before = trie.root()
      if not trie.remove(record) or trie.root() == before {
        panic("lot {record.lot} wasn't removed")
      }
    }
  })

  if trie.size != 937_500 { panic("the size is wrong after the removals") }
  if "{trie.root()}" != "b95c29d84e91f6b954a396d3a3455b1d0c186ee535c0e2e7a93859b10eaac508" {
    panic("the root is wrong after the removals")
  }

  inserting = time_of(() => {
    for record in sold { _ = trie.insert(record) }
  })

  if removing > inserting * 5 { panic("a removal is slow") }
  if trie.root() != full { panic("putting the records back gave another root") }
}

// The large leaves don't move, whether their branch stays or is lifted, so they mustn't be hashed.
fn check_a_small_removal_stays_quick() {
  var trie = Trie<Title<u32>>.new()
  build_time = time_of(() => {
    trie = Trie.of([u32(0x1), 0x2].map(lot => Title { lot, owner: "x".repeat(2_000_000) }))
  })

  for lot in [u32(0x3), 0x10] {
    small = Title { lot, owner: "Ada" }
    quickest = quickest_of(10, () => {
      if not (trie.insert(small) and trie.remove(small)) { panic("lot {lot} wasn't removed") }
    })

    if quickest > build_time / 20 { panic("a small removal is slow at lot {lot}") }
  }
}

fn main() {
  check_small_queries_stay_quick([0x1])
  check_small_queries_stay_quick([0x1, 0x2, 0x100])
  check(List.filled_by(200_000, title), title(200_000))
  check(List.filled_by(2000, at => one_hot(2000, at)), one_hot(2000, 2000))
  check_a_lookup_of_many()
  check_a_deep_lookup()
  check_removals_from_a_million()
  check_a_small_removal_stays_quick()
}
