import ./lookup { LookupProof }
import ./tests/helpers/subsets { subset_of }
import ./tests/helpers/trees { hex_path, hex_tree, tree_of }
import ./tree { Tree }

// An extension for a, a branch, and under its b another extension, a branch and two leaves.
fn sample() -> Tree { hex_tree(["abcd", "abc1", "a000"]) }

fn steps_for(hex: Str) -> List<Step> { tree.steps_along(sample(), hex_path(hex)) }

fn gap_in(steps: [Step], hex: Str) -> Gap? {
  find_gap(tree.root_digest(sample()), steps, hex_path(hex))
}

fn gap_for(hex: Str) -> Gap? { gap_in(steps_for(hex), hex) }

test "a proof shows where an absent path ends or diverges" {
  expect gap_for(each("abcd", "abc1", "a000")) is none
  expect gap_for("1234") == Gap { obstacle: :other_extension, depth: 0 }
  expect gap_for("a100") == Gap { obstacle: :empty_slot, depth: 1 }
  expect gap_for("a001") == Gap { obstacle: :other_leaf, depth: 2 }
  expect gap_for("ab00") == Gap { obstacle: :other_extension, depth: 2 }
  expect gap_for("abc0") == Gap { obstacle: :empty_slot, depth: 3 }
  expect find_gap(tree.root_digest(none), tree.steps_along(none, []), [])
    == Gap { obstacle: :empty_trie, depth: 0 }
}

test "a gap's depth includes the part of an extension that matches" {
  pair = hex_tree(["abcd", "abc1"])
  path = hex_path("ab00")
  expect find_gap(tree.root_digest(pair), tree.steps_along(pair, path), path)
    == Gap { obstacle: :other_extension, depth: 2 }
}

test "an inclusion proof that's cut short doesn't pass for an exclusion proof" {
  steps = steps_for("abcd")
  expect steps.size == 5
  expect gap_in(steps[..each(0..5)], "abcd") fails :too_few_steps
}

test "a proof with a step added, dropped or replaced is rejected" {
  steps = steps_for("abcd")
  at = each(0..4)
  expect gap_in(steps + [Step.empty], "abcd") fails :too_many_steps
  expect gap_in(steps[..at] + steps[at + 1..], "abcd") fails :wrong_hash
  expect gap_in(steps[..at] + [Step.empty], "abcd") fails :wrong_hash
}

test "a child can't be hidden from a branch" {
  :branch(digests) = steps_for("a000")[1] else panic("the second step is a branch")
  var forged = copy digests
  forged.swap(0, 1)
  expect gap_in([steps_for("a000")[0], :branch(forged)], "a000") fails :wrong_hash
}

test "a node that no trie has is rejected, even under a root that was made for it" {
  digest = hash(Step.empty)
  one_child = List<Digest?>.filled_by(16, at => if at == 0 { digest } else { none })
  step = each(Step.extension([], digest), :branch(one_child), :branch([digest, digest]))
  expect find_gap(hash(step), [step], [5]) fails :malformed_step
}

test "a set that has a record can't be passed off as empty" {
  leaf = Step.leaf(hash<List<Nibble>>([5]))
  var digests = List<Digest?>.filled(16, none)
  digests[0] = hash(Step.empty)
  digests[1] = hash(leaf)
  top = Step.branch(digests)
  expect find_gap(hash(top), [top, leaf], [1, 5]) is none
  expect find_gap(hash(top), [top, :empty], [0, 5]) fails :malformed_step
}

// A dishonest publisher can hash any nodes into a root, such as a branch over an empty trie or an
// extension over a leaf.
type Bit = u8 where it <= 1
type Run = List<Bit> where it.size <= 2
type MadeUp = empty | leaf(Run) | extension(Run, Box<MadeUp>) | branch(Box<MadeUp>, Box<MadeUp>)

fn nibbles_of(run: Run) -> List<Nibble> { run.map(bit => Nibble(bit)) }

// Every list of steps that goes down from this node, and so has the right hashes.
fn descents(node: MadeUp) -> List<List<Step>> {
  var below = List<List<Step>>()
  own: Step = match node {
    :empty => :empty
    :leaf(run) => :leaf(hash(nibbles_of(run)))
    :extension(run, child) => {
      below = descents(child)
      :extension(nibbles_of(run), hash(below[0][0]))
    }
    :branch(left, right) => {
      var digests = List<Digest?>.filled(16, none)
      for nibble, side in [descents(left), descents(right)] {
        digests[nibble] = hash(side[0][0])
        below += side
      }

      :branch(digests)
    }
  }

  [[own].list()] + below.map(steps => [own] + steps)
}

fn verifies(root: Digest, steps: [Step], path: [Nibble]) -> Bool {
  _ = find_gap(root, steps, path) catch _ { return false }
  true
}

// Whether the path comes to an empty node below the top, or to an extension with no run.
fn meets_a_flaw(node: MadeUp, path: [Bit], is_top: Bool) -> Bool {
  match node {
    :empty => not is_top
    :leaf(_) => false
    :extension(run, child) =>
      run.is_empty() or (path.strip_prefix(run) is some(rest) and meets_a_flaw(child, rest, false))
    :branch(left, right) => path.first() is some(bit)
      and meets_a_flaw(if bit == 0 { left } else { right }, path[1..], false)
  }
}

test "under a made-up root, only one of the proofs that can be made verifies" (
  top: MadeUp,
  run: Run,
) {
  proofs = descents(top)
  root = hash(proofs[0][0])
  accepted = Set.of(proofs.filter(steps => verifies(root, steps, nibbles_of(run))))
  expect accepted.size == if meets_a_flaw(top, run, true) { 0 } else { 1 }
}

// Whether a gap in `absent`'s path can be true of a set that has `present`.
fn leaves_room_for(gap: Gap, absent: [Nibble], present: [Nibble]) -> Bool {
  match gap.obstacle {
    :empty_trie => false
    :empty_slot | :other_extension => absent.common_prefix(present).size <= gap.depth
    :other_leaf => absent != present
  }
}

test "under a made-up root, no gap denies a record that can be shown present" (top: MadeUp) {
  proofs = descents(top)
  root = hash(proofs[0][0])
  paths: List<List<Nibble>> = [[], [0], [1], [0, 0], [0, 1], [1, 0], [1, 1]]
  var present = List<List<Nibble>>(), gaps = List<(List<Nibble>, Gap)>()
  for path in paths {
    for steps in proofs {
      found = find_gap(root, steps, path) catch _ { continue }
      if found is some(gap) { gaps.push((path, gap)) } else { present.push(path) }
    }
  }

  for (absent, gap) in gaps {
    expect present.all(path => leaves_room_for(gap, absent, path))
  }
}

fn passes_lookup(root: Digest, shown: LookupProof, prefix: [Nibble], listed: Tree) -> Bool {
  lookup.check(root, shown, prefix, listed) catch _ { return false }
  true
}

// The listed paths are all of one size, as the keys of one type may be. The made-up ones needn't
// be.
test "under a made-up root, no lookup contradicts another, or a proof of one path" (top: MadeUp) {
  descended = descents(top)
  root = hash(descended[0][0])
  paths: List<List<Nibble>> = [[0, 0], [0, 1], [1, 0], [1, 1]]
  prefixes: List<List<Nibble>> = [[], [0], [1]] + paths

  var answers = Set<(List<Nibble>, Bool)>(), proofs = Set<LookupProof>()
  for steps in descended.filter(steps => steps.size <= 4) {
    for path in paths {
      gap = find_gap(root, steps, path) catch _ { continue }
      answers.add((path, gap is none))
    }

    proofs.add(LookupProof { steps })
    above = steps[..steps.size - 1]
    proofs.add(LookupProof { steps: above })
    for other in prefixes { proofs.add(LookupProof { steps: above, other_leaf: other }) }
  }

  for members in 0..16 {
    list = subset_of(paths, members)
    listed = tree_of(list)
    for prefix in prefixes {
      if not proofs.any(shown => passes_lookup(root, shown, prefix, listed)) { continue }
      for path in paths.filter(path => path.starts_with(prefix)) {
        answers.add((path, list.has(path)))
      }
    }
  }

  expect paths.all(path => not (answers.has((path, true)) and answers.has((path, false))))
}

test "a lookup can't pass a node that no trie has, even under a root that was made for it" {
  digest = hash(Step.empty)
  one_child = List<Digest?>.filled_by(16, at => if at == 0 { digest } else { none })
  step = each(Step.extension([], digest), :branch(one_child), :branch([digest, digest]))
  expect lookup.check(hash(step), LookupProof { steps: [step] }, [5], none) fails :malformed_step

  top = Step.extension([5], digest)
  expect lookup.check(
    hash(top),
    LookupProof { steps: [top, :empty] },
    [5, 5],
    none,
  ) fails :malformed_step
  expect lookup.check(hash(top), LookupProof { steps: [top] }, [5, 5], none) fails :wrong_list
}
