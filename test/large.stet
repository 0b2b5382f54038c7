// Runs a wide trie and a deep one through the package, at sizes that generated tests don't reach.

import patricia { Keyed, Trie }

data Title { lot: u64, owner: Text }

// The multiplier scatters the lots over all 64 bits.
fn title(number: Int) -> Title {
  Title { lot: u64(number) *% 0x9e37_79b9_7f4a_7c15, owner: "Owner {number}" }
}

// Keys that differ in one byte each share ever longer prefixes, so each adds two levels.
fn one_hot(size: Size, at: Int) -> List<u8> { List.filled_by(size, i => u8(Int(i == at))) }

fn check<T: Keyed + Copy>(records: [T], absent: T) {
  trie = Trie.of(records)
  root = trie.root()
  if trie.size != records.size { panic("a record was lost") }

  var backward = Trie<T>.of(records[100..].reversed())
  for record in reverse records[..100] { _ = backward.insert(record) }
  if backward.root() != root { panic("the order changed the root") }

  for at in 0..records.size by 100 {
    :inclusion(inclusion) = trie.proof_for(records[at]) else panic("a record is missing")
    _ = root.verify_inclusion(records[at], inclusion)
  }

  :exclusion(exclusion) = trie.proof_for(absent) else panic("a stranger is present")
  _ = root.verify_exclusion(absent, exclusion)
}

// A call that read the large record would take about as long as the trie took to build.
fn check_small_queries_stay_quick() {
  records = [Title { lot: 1, owner: "x".repeat(10_000_000) }, Title { lot: 2, owner: "Ada" }]
  started = Clock.monotonic()
  trie = Trie.of(records)
  built = Clock.monotonic()
  for _ in 0..200 { _ = trie.proof_for(Title { lot: 1, owner: "Mallory" }) }
  if Clock.monotonic() - built > (built - started) * 20 { panic("a small query is slow") }
}

fn main() {
  check_small_queries_stay_quick()
  check(List.filled_by(200_000, title), title(200_000))
  check(List.filled_by(2000, at => one_hot(2000, at)), one_hot(2000, 2000))
}
