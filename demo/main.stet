// A land registry publishes one root for all of its titles. An auditor who has only that root asks
// about two titles and who holds two lots, and checks the answers.

import json { Json }
import patricia { Included, LookupProof, Proof, Question, Root, Trie }

data Title { lot: u32, owner: Text }
data Holders is Json { titles: List<Title>, shown: LookupProof }

fn main() {
  store: List<Title> = [
    Title { lot: 17, owner: "Ada" },
    Title { lot: 18, owner: "Grace" },
    Title { lot: 4096, owner: "Edsger" },
  ]

  registry = Trie.of(store)
  published = "{registry.root()}"
  Console.print("The registry's root is {published}.")

  // From here on, the auditor gets only text from the registry.
  root = Root<Title>.read(published) else panic("the registry published a root")
  real = Title { lot: 17, owner: "Ada" }
  fake = Title { lot: 17, owner: "Mallory" }
  audit(root, real, json.encode(registry.proof_for(real)))
  audit(root, fake, json.encode(registry.proof_for(fake)))

  // Mallory tries to pass Ada's proof off as her own.
  audit(root, fake, json.encode(registry.proof_for(real))) catch e {
    Console.print("Mallory's proof is rejected: {e}.")
  }

  for lot in [u32(17), 19] { audit_lot(root, lot, holders_of(registry, store, lot)) }

  // The registry tries to leave Ada out.
  audit_lot(root, 17, holders_of(registry, store[1..], 17)) catch e {
    Console.print("A list without Ada is rejected: {e}.")
  }
}

// The trie keeps no records, so the registry takes the matching ones from its own store.
fn holders_of(registry: Trie<Title>, store: [Title], lot: u32) -> Text {
  asked = Question<Title>.of(lot)
  titles = store.filter(title => asked.matches(title))
  json.encode(Holders { titles, shown: registry.lookup_proof(asked) })
}

fn audit_lot(root: Root<Title>, lot: u32, reply: Str) {
  asked = Question<Title>.of(lot)
  holders = json.decode<Holders>(reply)
  verified = root.verify_lookup(asked, holders.titles, holders.shown)
  titles = root.found(asked, verified) else panic("it was checked for this root and question")
  if titles.is_empty() {
    Console.print("Nobody holds lot {lot}.")
  } else {
    Console.print(
      "Lot {lot} is held by {titles.map(title => title.owner).join(", ")}, and nobody else."
    )
  }
}

fn audit(root: Root<Title>, title: Title, reply: Str) {
  match json.decode<Proof>(reply) {
    :inclusion(inclusion) => certify(root, root.verify_inclusion(title, inclusion))
    :exclusion(exclusion) => {
      absent = root.verify_exclusion(title, exclusion)
      gap = root.gap(absent) else panic("it was checked against this root")
      Console.print(
        "{title.owner} doesn't own lot {title.lot}: {gap.obstacle} at nibble {gap.depth}."
      )
    }
  }
}

// This can't be called with a title whose proof wasn't checked.
fn certify(root: Root<Title>, verified: Included<Title>) {
  title = root.included(verified) else panic("it was checked against another root")
  Console.print("{title.owner} owns lot {title.lot}.")
}
