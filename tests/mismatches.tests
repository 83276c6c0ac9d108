// Compares each Mismatch with a model's. At every step, the model lists all the literals and fields
// that may come next, and then tries the first that could take the next character.

import random { Rng }
import twoway { Expected, FieldSummary, Mismatch, Part, Template }
import ./field_model { are_shared, can_be_empty, can_start, field_value, may_spell_with }
import ./generators { damaged, random_shapes, random_text, random_values }
import ./helpers { mismatch }
import ./shapes { FieldShape, Shape, characters, parts_of }

// A shape whose literals and fields have what a Mismatch calls them.
type Node =
  | leaf(Shape, Expected)
  | optional(List<Node>)
  | repeated(List<Node>, Text, Int, Int)
  | alternatives(List<List<Node>>)
  | listed(List<List<Node>>)  // Alternatives that have already said what they have next.

// `takes` is what reads the next character, `expected` is what a Mismatch says of it, and `rest` is
// all that's left to read after it.
data Step { takes: Taker, expected: List<Expected>, rest: List<Node> }

// Branches are listed by a step that reads nothing, and read by steps that list nothing.
type Taker = leaf(Shape) | end | listing

fn nodes_of(shapes: [Shape], parts: [Part]) -> List<Node> {
  List.filled_by(shapes.size, index => match (shapes[index], parts[index]) {
    (:literal(text), _) => literal_node(text)
    (:field(shape), :field(field)) => {
      summary = FieldSummary { name: field.name, description: field.spelling_description() }
      :leaf(:field(shape), :field(summary))
    }
    (:optional(body), part) => :optional(nodes_of(body, part.body()))
    (:repeated(body, separator, min, max), part) => {
      :repeated(nodes_of(body, part.body()), separator, min, max)
    }
    (:alternatives(bodies), part) => {
      :alternatives(List.filled_by(bodies.size, i => nodes_of(bodies[i], part.branches()[i].body)))
    }
    else => panic("the parts were made from the shapes")
  })
}

fn literal_node(text: Str) -> Node { :leaf(:literal(text), :literal(text)) }

// All that may come first in `nodes`, in the template's order.
fn next_steps(nodes: [Node]) -> List<Step> {
  first = nodes.first() else return [Step { takes: :end, expected: [:end], rest: [] }]
  rest = nodes[1..]
  match first {
    :leaf(:literal(""), _) | :repeated(_, _, _, 0) => next_steps(rest)
    :leaf(shape, expected) => {
      steps: List<Step> = [Step { takes: :leaf(shape), expected: [expected], rest }]
      if can_be_empty(shape) { steps + next_steps(rest) } else { steps }
    }
    :optional(body) => next_steps(body + rest) + next_steps(rest)
    :repeated(body, separator, min, max) => {
      later_items = Node.repeated([literal_node(separator)] + body, "", min - 1, max - 1)
      steps = next_steps(body + [later_items] + rest)
      if min > 0 { steps } else { steps + next_steps(rest) }
    }
    :alternatives(branches) => {
      listing = Step { takes: :listing, expected: listing_of(branches), rest: [] }
      [listing] + next_steps([Node.listed(branches)] + rest)
    }
    :listed(branches) => branch_steps(branches, rest)
  }
}

// ## Branches, with what they share moved out in front

// The branch without any empty literals at its start.
fn trimmed(branch: [Node]) -> List<Node> {
  if branch.first() is some(:leaf(:literal(""), _)) { trimmed(branch[1..]) } else { branch }
}

fn begin_alike(a: [Node], b: [Node]) -> Bool {
  match (trimmed(a).first(), trimmed(b).first()) {
    (some(:leaf(:literal(x), _)), some(:leaf(:literal(y), _))) =>
      x.first_chars(1) == y.first_chars(1)
    (some(:leaf(x, _)), some(:leaf(y, _))) => are_shared(x, y)
    else => false
  }
}

// The field or the piece of literal that two or more branches all begin with, and their rests.
fn factored(branches: [List<Node>]) -> (Shape, List<List<Node>>)? {
  if branches.size < 2 or not branches.all(b => begin_alike(branches[0], b)) { return none }
  all = branches.map(branch => trimmed(branch))
  texts = all.filter_map(b => if b[0] is :leaf(:literal(text), _) { copy text } else { none })
  if all[0][0] is :leaf(:field(field), _) { return (:field(field), all.map(b => copy b[1..])) }

  var piece = copy texts[0]
  while not texts.all(text => text.starts_with(piece)) { _ = piece.pop() }
  rests = List.filled_by(all.size, i => [literal_node(texts[i][piece.size..])] + all[i][1..])
  (:literal(piece), rests)
}

fn listing_of(branches: [List<Node>]) -> List<Expected> {
  match factored(branches) {
    some((:literal(piece), _)) => [:literal(piece)]
    some((field, rests)) => {
      names = branches.flat_map(branch => next_steps(branch)[0].expected)
      if can_be_empty(field) { names + listing_of(rests) } else { names }
    }
    none =>
      branches.flat_map(b => next_steps(b).flat_map(step => step.expected)).filter(e => e != :end)
  }
}

// The steps into each group of branches that begin alike. A group that can end comes last, since
// its steps go on into `rest`.
fn branch_steps(branches: [List<Node>], rest: [Node]) -> List<Step> {
  first = branches.first() else return []
  group = [first] + branches[1..].filter(branch => begin_alike(first, branch))
  others = branch_steps(branches[1..].filter(branch => not begin_alike(first, branch)), rest)
  steps = if factored(group) is some((shared, rests)) {
    step = Step { takes: :leaf(shared), expected: [], rest: [Node.alternatives(rests)] + rest }
    if can_be_empty(shared) { [step] + branch_steps(rests, rest) } else { [step] }
  } else {
    next_steps(first + rest)
  }

  can_end = group.any(branch => next_steps(branch).any(step => step.takes is :end))
  if can_end { others + steps } else { steps + others }
}

// ## Reading

fn Step.can_take(self, next: Char?) -> Bool {
  match @takes {
    :leaf(shape) => next is some(c) and can_start(shape, c)
    :end => next is none
    :listing => false
  }
}

// The text that a field judges, which is as much of `input` as could belong to it.
fn field_token(field: FieldShape, input: Str) -> Str {
  from input

  var token = input[..0]
  for size in 1..=input.size {
    longer = input.slice(0, size) else continue
    belongs = match field {
      :int(min, _, _) => {
        (if min < 0 { longer.trim_prefix("-") } else { longer }).bytes.all(c => c.is_digit())
      }
      :digits(width, _, _) => size <= width
      :word(alphabet, _, max) => size <= max and longer.bytes.all(c => alphabet.has(c))
      :text(_, _, _) | :segment(_, _) => longer.char_list().all(c => may_spell_with(field, c))
      :choice(words) => words.any(word => word == longer)
    }

    if belongs { token = longer }
  }

  token
}

// How many bytes of `input` a literal or a field reads, if it matches.
fn size_read(shape: Shape, input: Str) -> Int? {
  match shape {
    :literal(text) if input.starts_with(text) => text.size
    :field(field) => {
      token = field_token(field, input)
      field_value(field, token).map(_ => token.size)
    }
    else => none
  }
}

fn mismatch_of(offset: Size, tried: [Step]) -> Mismatch {
  has_branches = tried.any(step => step.takes is :listing)
  var expected = List<Expected>()
  for each in tried.flat_map(step => step.expected) {
    if not (has_branches and expected.has(each)) { expected.push(each) }
  }

  Mismatch { offset, expected }
}

fn model_mismatch(nodes: [Node], text: Str) -> Mismatch? {
  var left = copy nodes, offset: Size = 0, tried = List<Step>()
  loop {
    input = text[offset..]
    steps = next_steps(left)
    chosen = steps.find_where(step => step.can_take(input.char_list().first()))
      else return mismatch_of(offset, tried + steps)

    tried.extend(steps[..=chosen])
    :leaf(shape) = steps[chosen].takes else return none
    size = size_read(shape, input) else return mismatch_of(offset, tried)
    if size > 0 { tried.clear() }
    offset += size
    left = copy steps[chosen].rest

    // A shared field has no name of its own. If it's empty, what's behind it has been listed.
    if size == 0 and steps[chosen].expected.is_empty() and left[0] is :alternatives(rests) {
      left[0] = :listed(copy rests)
    }
  }
}

// Compares the two on some texts that nearly match, and returns their mismatches.
fn expect_agreement(edit rng: Rng, template: Template, shapes: [Shape]) -> List<Mismatch> {
  nodes = nodes_of(shapes, template.parts)
  var all = List<Mismatch>()
  for _ in 0..4 {
    good = template.print_values(random_values(edit rng, shapes))
    cut_short = good.first_chars(rng.below(good.char_count() + 1))
    stray = random_text(edit rng, characters, 0, 2)
    for text in [damaged(edit rng, good), "{cut_short}{stray}", "{cut_short}?"] {
      found = mismatch(template, text)
      expect found == model_mismatch(nodes, text)
      if found is some(e) { all.push(e) }
    }
  }

  all
}

test "a mismatch is at the part that failed, and lists all that was looked for there" {
  with_branches = each(false, true)
  var rng = random.new(6), inside = 0, long_lists = 0
  for _ in 0..(if with_branches { 30_000 } else { 10_000 }) {
    shapes = random_shapes(edit rng, 2, with_branches)
    template = Template(parts_of(shapes)) catch _ { continue }
    found = expect_agreement(edit rng, template, shapes)
    inside += found.count(e => e.offset > 0)
    long_lists += found.count(e => e.expected.size > 2)
  }

  expect inside > 10_000 and long_lists > 500
}
