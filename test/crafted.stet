// Times lists that were made to be slow, as someone who sends a lookup's list could.

import patricia { Keyed, LookupProof, Question, Trie }
import random

fn time_of(work: fn()) -> Duration {
  started = Clock.monotonic()
  work()
  Clock.monotonic() - started
}

fn shuffled<T: Copy>(records: [T], seed: Int) -> List<T> {
  var mixed = copy records, rng = random.new(seed)
  rng.shuffle(edit mixed)
  mixed
}

data Report { station: u32, limits: List<Int>, readings: List<Int> }

// Each report after the first leaves that large one's path a nibble further down.
fn reports() -> List<Report> {
  zeros = List.filled(500, 0)
  var all: List<Report> = [
    Report { station: 17, limits: zeros, readings: List.filled(4_000_000, 0) },
  ]

  for at in 0..500 {
    for digit in reverse 0..16 {
      var limits = copy zeros
      limits[at] = 1 << (4 * digit)
      all.push(Report { station: 17, limits, readings: [] })
    }
  }

  all
}

// Builds a trie of the reports, verifies them and has them rejected, and returns the longest time.
fn slowest_step(list: List<Report>) -> Duration {
  asked = Question<Report>.of(u32(17))
  var trie = Trie<Report>.new()
  building = time_of(() => { trie = Trie.of(list) })
  if "{trie.root()}" != "3f67f05688f1b1c50b8e59db361efc0a7ecd4611fda0ead866416c2836722355" {
    panic("the reports have the wrong root")
  }

  if building > 30s { panic("the reports took {building} to build") }
  verifying = time_of(() => {
    _ = trie.root().verify_lookup(asked, list, trie.lookup_proof(asked)) catch e {
      panic("rejected: {e}")
    }
  })

  rejecting = time_of(() => {
    empty = Trie<Report>.new().root()
    _ = empty.verify_lookup(asked, list, LookupProof { steps: [] }) catch e {
      if e is not :wrong_list { panic("rejected for another reason: {e}") }
      return
    }

    panic("the empty set accepted the reports")
  })

  max(building, max(verifying, rejecting))
}

fn check_the_reports() {
  given = reports()
  backward = slowest_step(given.reversed())
  for list in [given, shuffled(given, 1)] {
    taken = slowest_step(list)
    if taken > backward * 5 { panic("the reports took {taken}, and {backward} reversed") }
  }
}

fn main() { check_the_reports() }
