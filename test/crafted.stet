// Times lists that were made to be slow, as someone who sends a lookup's list could.

import patricia { Keyed, LookupProof, Question, Trie }
import random
import ./helpers/timing { quickest_of, time_of }

fn shuffled<T: Copy>(records: [T], seed: Int) -> List<T> {
  var mixed = copy records, rng = random.new(seed)
  rng.shuffle(edit mixed)
  mixed
}

data Report { station: u32, limits: List<Int>, readings: List<Int> }

// Each report after the first leaves that large one's path a nibble further down.
fn reports() -> List<Report> {
  zeros = List.filled(500, 0)
  var all: List<Report> = [
    Report { station: 17, limits: zeros, readings: List.filled(4_000_000, 0) },
  ]

  for at in 0..500 {
    for digit in reverse 0..16 {
      var limits = copy zeros
      limits[at] = 1 << (4 * digit)
      all.push(Report { station: 17, limits, readings: [] })
    }
  }

  all
}

// Builds a trie of the reports, verifies them and has them rejected, and returns the longest time.
fn slowest_step(list: List<Report>) -> Duration {
  asked = Question<Report>.of(u32(17))
  var trie = Trie<Report>.new()
  building = time_of(() => { trie = Trie.of(list) })
  if "{trie.root()}" != "3f67f05688f1b1c50b8e59db361efc0a7ecd4611fda0ead866416c2836722355" {
    panic("the reports have the wrong root")
  }

  if building > 30s { panic("the reports took {building} to build") }
  verifying = time_of(() => {
    _ = trie.root().verify_lookup(asked, list, trie.lookup_proof(asked)) catch e {
      panic("rejected: {e}")
    }
  })

  rejecting = time_of(() => {
    empty = Trie<Report>.new().root()
    _ = empty.verify_lookup(asked, list, LookupProof { steps: [] }) catch e {
      if e is not :wrong_list { panic("rejected for another reason: {e}") }
      return
    }

    panic("the empty set accepted the reports")
  })

  max(building, max(verifying, rejecting))
}

fn check_the_reports() {
  given = reports()
  backward = slowest_step(given.reversed())
  for list in [given, shuffled(given, 1)] {
    taken = slowest_step(list)
    if taken > backward * 5 { panic("the reports took {taken}, and {backward} reversed") }
  }
}

// ## Drawn lists

data Note { shelf: u8, label: List<u8>, body: Text, edition: u8 }

const label_size = 2000

// A few large notes, which share all but their ends, and many small ones whose labels each differ
// from theirs in one nibble. One large note makes a long leaf, and more make a long extension.
fn draw_notes(edit rng: random.Rng) -> List<Note> {
  label = List.filled_by(label_size, _ => u8(rng.below(256)))
  body = "x".repeat(4_000_000 + rng.below(4_000_000))
  large = List.filled_by(1 + rng.below(3), edition => Note {
    shelf: 1,
    label,
    body,
    edition: u8(edition),
  })

  longest_small = [0, 100, 1000][rng.below(3)]
  var small = List.filled_by(2 * label_size, at => {
    var near = copy label
    near[at / 2] ^= u8(1 + rng.below(15)) << if at % 2 == 0 { 4 } else { 0 }
    Note { shelf: 1, label: near, body: "y".repeat(rng.below(longest_small + 1)), edition: 0 }
  })

  match rng.below(6) {
    0 => small.reverse()
    1 => rng.shuffle(edit small)
    else => {}
  }

  // Half of the lists start with the large notes, and some have notes twice.
  split = rng.below(2) * rng.below(small.size / 4)
  small[..split] + large + small[split..] + small[..rng.below(2) * rng.below(small.size)]
}

// The yardstick is notes of the same sizes whose keys part at once, so that each is just hashed.
fn check_time_follows_size(seed: Int) {
  var rng = random.new(seed)
  notes = draw_notes(edit rng)
  plain =
    notes.map(note => Note { ..note, label: List.filled_by(label_size, _ => u8(rng.below(256))) })

  allowed = quickest_of(3, () => { _ = Trie.of(plain) }) * 5
  trie = Trie.of(notes)
  if quickest_of(3, () => { _ = Trie.of(notes) }) > allowed {
    panic("list {seed} is slow to build")
  }

  asked = Question<Note>.of(u8(1))
  checking = quickest_of(3, () => {
    _ = trie.root().verify_lookup(asked, notes, trie.lookup_proof(asked)) catch e {
      if e is not :repeated_record { panic("list {seed} is rejected: {e}") }
      if trie.size == notes.size { panic("list {seed} has no repeat") }
      return
    }

    if trie.size < notes.size { panic("list {seed} has a repeat, and verified") }
  })

  if checking > allowed { panic("list {seed} is slow to check") }
}

fn main() {
  for seed in 0..8 { check_time_follows_size(seed) }
  check_the_reports()
}
