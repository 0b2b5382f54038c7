// A land registry publishes one root for all of its titles. An auditor who has only that root asks
// about two titles, and checks the answers.

import json
import patricia { Included, Proof, Root, Trie }

data Title { lot: u32, owner: Text }

fn main() {
  registry = Trie.of([
    Title { lot: 17, owner: "Ada" },
    Title { lot: 18, owner: "Grace" },
    Title { lot: 4096, owner: "Edsger" },
  ])
  published = "{registry.root()}"
  Console.print("The registry's root is {published}.")

  // From here on, the auditor gets only text from the registry.
  root = Root<Title>.read(published) else panic("the registry published a root")
  real = Title { lot: 17, owner: "Ada" }
  fake = Title { lot: 17, owner: "Mallory" }
  audit(root, real, json.encode(registry.proof_for(real)))
  audit(root, fake, json.encode(registry.proof_for(fake)))

  // Mallory tries to pass Ada's proof off as her own.
  audit(root, fake, json.encode(registry.proof_for(real))) catch e {
    Console.print("Mallory's proof is rejected: {e}.")
  }
}

fn audit(root: Root<Title>, title: Title, reply: Str) {
  match json.decode<Proof>(reply) {
    :inclusion(inclusion) => certify(root, root.verify_inclusion(title, inclusion))
    :exclusion(exclusion) => {
      absent = root.verify_exclusion(title, exclusion)
      gap = root.gap(absent) else panic("it was checked against this root")
      Console.print(
        "{title.owner} doesn't own lot {title.lot}: {gap.obstacle} at nibble {gap.depth}."
      )
    }
  }
}

// This can't be called with a title whose proof wasn't checked.
fn certify(root: Root<Title>, verified: Included<Title>) {
  title = root.included(verified) else panic("it was checked against another root")
  Console.print("{title.owner} owns lot {title.lot}.")
}
