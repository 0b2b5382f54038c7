// Checks lists, an insert and a proof whose keys make a very deep trie. test/wasm.sh runs this as
// Wasm too, which has far less stack than a native program.

import patricia { LookupProof, LookupRejection, Question, Root, Trie }

type Pair = (u8, List<u8>)

// Each pair leaves the later ones a nibble further down, so the trie has a level for each.
fn pairs(count: Size) -> List<Pair> {
  List.filled_by(count, i => {
    var bytes = List.filled(count / 2, u8(0))
    bytes[i / 2] = if i % 2 == 0 { 16 } else { 1 }
    (u8(1), bytes)
  })
}

fn check(name: Str, published: Str, take list: List<Pair>, expected: LookupRejection?) {
  root = Root<Pair>.read(published) else panic("that's a root")
  _ = root.verify_lookup(Question<Pair>.of(u8(1)), list, LookupProof { steps: [] }) catch e {
    if expected != e { panic("{name}: {e}") }
    return
  }

  if expected is not none { panic("{name}: it verified") }
}

const root_of_2600 = "e1dda6f2d9a492966aee28ca588323bbfc54c23567a13627867f3f82bab24709"
const root_of_6000 = "27e32fd7f7a3daed6fa69a89e0d669a9180db34475531f59575c928c37de1d04"

fn check_the_deepest_insert(all: [Pair]) {
  var trie = Trie.of(all[..5999])
  last = all[5999]
  if not trie.insert(last) { panic("the last pair was already there") }
  if "{trie.root()}" != root_of_6000 { panic("the insert left the wrong root") }

  :inclusion(inclusion) = trie.proof_for(last) else panic("the last pair is missing")
  if inclusion.steps.size != 6001 { panic("its proof has {inclusion.steps.size} steps") }
  _ = trie.root().verify_inclusion(last, inclusion) catch e { panic("its proof is rejected: {e}") }
}

fn main() {
  check("2,600 pairs", root_of_2600, pairs(2600), none)

  all = pairs(6000)
  check_the_deepest_insert(all)

  stranger: Pair = (2, [])
  check("without the last", root_of_6000, all[..5999], :wrong_list)
  check("with the first again", root_of_6000, all + [all[0]], :repeated_record)
  check("with a stranger", root_of_6000, all + [stranger], :record_doesnt_match)
  check("reversed", root_of_6000, all.reversed(), none)
  check("6,000 pairs", root_of_6000, all, none)
}
