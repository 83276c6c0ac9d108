// Finds the parts that a Refusal points to.

import ./forks { Cursor, way_may_start }
import ./lookahead
import ./parts { Branch, Part }
import ./proofs/weights { part_weight, weight }
import ./refusals { Clash, Place }
import ./soundness { may_start }

pub fn place(part: Part, path: [Int]) -> Place { Place { path, description: part.description() } }

pub fn branch_place(branch: Branch, index: Size, outer: [Int]) -> Place {
  Place { path: outer + [index], description: "the branch {branch.name}" }
}

// ## Pointing to a clash

// Points into a branch of each way, since `c` starts both.
pub fn fork_clash(way: [Cursor], other_way: [Cursor], outer: [Int], c: Char) -> Clash {
  proved require way_may_start(way, c) and way_may_start(other_way, c)

  var (branch, first) = way_start_place(way, outer, c)
  var (other_branch, second) = way_start_place(other_way, outer, c)
  first.description = "the branch {branch} with {first.description}"
  second.description = "{second.description} in the branch {other_branch}"
  Clash { first, second, character: c }
}

// The name of a branch that lets `way` start with `c`, and the innermost part of it that does.
fn way_start_place(way: [Cursor], outer: [Int], c: Char) -> (Text, Place) {
  proved require way_may_start(way, c)

  cursor = way.first_where(cursor => lookahead.rest_can_start(cursor.rest, c))
    else panic("one of the branches can go on with c")

  path = outer + [cursor.index]
  found = if cursor.rest.text.is_empty() {
    start_place(cursor.rest.parts, cursor.parts_passed(), path, c)
  } else {
    place(:literal(cursor.rest.text), path + [cursor.parts_passed() - 1])
  }

  (cursor.branch.name, found)
}

// The innermost part that lets `parts` start with `c`. They're counted from `first`.
pub fn start_place(parts: [Part], first: Int, outer: [Int], c: Char) -> Place {
  proved require may_start(parts, c) and first <= Size.largest()

  claim terminates

  index = parts.find_where(part => lookahead.part_can_start(part, c))
    else panic("one of the parts can start with c")

  part = parts[index]
  path = outer + [first + index]
  branches = part.branches()
  if branches.find_where(branch => lookahead.can_start(branch.body, c)) is some(i) {
    // allow(deep-input): as below.
    start_place(branches[i].body, 0, path + [i], c)
  } else if lookahead.can_start(part.body(), c) {
    // allow(deep-input): it goes no deeper than the template is nested.
    start_place(part.body(), 0, path, c)
  } else {
    place(part, path)
  }
}

// The innermost part that would take `c` as more of `part`.
pub fn continued_place(part: Part, path: [Int], c: Char) -> Place {
  decreases (part_weight(part), 0)

  claim terminates

  for index, branch in part.branches() {
    if continued_inside(branch.body, path + [index], c) is some(found) { return found }
  }

  continued_inside(part.body(), path, c) else place(part, path)
}

fn continued_inside(body: [Part], outer: [Int], c: Char) -> Place? {
  decreases (weight(body), 1)

  for index, part in reverse body {
    if lookahead.part_continuations(part).has(c) {
      // allow(deep-input): it goes no deeper than the template is nested.
      return continued_place(part, outer + [index], c)
    }

    if not lookahead.part_can_be_empty(part) { break }
  }

  none
}
