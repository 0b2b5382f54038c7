// The land titles that most of the worked cases are about.

import patricia { Question, Root, Trie }

pub data Title { lot: u32, owner: Text }

pub const ada = Title { lot: 17, owner: "Ada" }
pub const bob = Title { lot: 17, owner: "Bob" }
pub const grace = Title { lot: 18, owner: "Grace" }
pub const edsger = Title { lot: 4096, owner: "Edsger" }

pub fn the_four() -> Trie<Title> { Trie.of([ada, bob, grace, edsger]) }

pub const root_text_of_four = "3e16df39dbd5d584f0cc7e88ef052a94cb86e16c10cf0040cef8fe1e0accbfb8"

// It's read from its text, as a verifier would have it.
pub fn root_of_four() -> Root<Title> {
  Root<Title>.read(root_text_of_four) else panic("that's a root")
}

pub fn lot(number: u32) -> Question<Title> { Question<Title>.of(number) }
