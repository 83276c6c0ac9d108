// A size for parts, which shows that a recursion ends even if it goes through branches or cursors.

import ../forks { Cursor }
import ../parts { Part }

pub spec fn weight(parts: [Part]) -> Int {
  claim result >= 0 and every part in parts { part_weight(part) <= result }

  if parts.size == 0 { 0 } else { part_weight(parts[0]) + weight(parts[1..]) }
}

pub spec fn part_weight(part: Part) -> Int {
  claim result > 0
  claim every branch in part.branches() { weight(branch.body) < result }

  1 + match part {
    :literal(_) | :field(_) => 0
    :optional(option) => weight(option.body)
    :repeated(repetition) => weight(repetition.body)
    :alternatives(alternatives) => alternatives.branches.sum(branch => weight(branch.body))
  }
}

pub spec fn heaviest(cursors: [Cursor]) -> Int {
  claim result >= 0 and every cursor in cursors { weight(cursor.rest.parts) <= result }
  claim result == 0 or any cursor in cursors { weight(cursor.rest.parts) == result }

  if cursors.size == 0 { 0 } else { max(weight(cursors[0].rest.parts), heaviest(cursors[1..])) }
}
