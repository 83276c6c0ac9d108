import twoway {
  Chosen, Misfit, Template, Values, alternatives, branch, int, letters, literal, optional, repeated,
  word,
}
import ./helpers { misfit, printed, reprinted, verdict }

fn reference() -> Template {
  Template([
    alternatives("ref", [
      branch("issue", [literal("#"), int("n")]),
      branch("user", [literal("@"), word("name", letters)]),
      branch("all", [literal("*")]),
    ]),
    literal(";"),
  ])
}

test "the value is the name of a branch, and that branch's values" {
  (line, name, inner) = each(
    ("#7;", "issue", Values().with_int("n", 7)),
    ("@bo;", "user", Values().with_text("name", "bo")),
    ("*;", "all", Values()),
  )

  expect printed(reference(), Values().with_branch("ref", name, inner)) == line
  expect reference().parse_values(line).branch("ref") == Chosen { name, values: inner }
}

test "a branch is printed only if it exists, and only with its own values" {
  seven = Values().with_int("n", 7)
  expect misfit(reference(), Values().with_branch("ref", "pull", seven))
    == Misfit { path: "ref", problem: :no_such_branch("pull") }
  expect printed(reference(), Values().with_branch("ref", "all", seven))
    == "ref.all.n has a value, but no part is left for it"
  expect printed(reference(), Values().with_branch("ref", "user", seven))
    == "ref.user.name comes next in the template, but the next value is n"
  expect printed(reference(), Values().with_optional("ref", seven)) == "ref must be a branch"
}

test "a text has exactly one branch" {
  expect reprinted(reference(), ";") == `at byte 0, expected "#" or "@" or "*"`
  expect reprinted(reference(), "#7@bo;") == `at byte 2, expected ";"`
}

test "alternatives may be inside an option, a repetition or a branch" {
  sign = alternatives("sign", [branch("up", [literal("+")]), branch("down", [literal("-")])])
  move = alternatives("move", [branch("by", [sign, int("n")]), branch("stop", [literal(".")])])
  template = Template([repeated("moves", [move]), optional("last", [literal("!"), sign])])
  expect reprinted(template, "+01.-2!-") == "+1.-2!-"
  expect reprinted(template, "+1?")
    == `at byte 2, expected "+" or "-" or "." or "!" or the end of the text`
}

test "alternatives need a branch, and their branches need different names" {
  expect verdict([alternatives("x", [])])
    == "the alternatives x (part 0) must have at least one branch"
  expect verdict([alternatives("x", [branch("a", [literal("a")]), branch("a", [literal("b")])])])
    == "the branch a (part 0.1) has the same name as a part before it"
}

test "a branch can't be empty" {
  a = branch("a", each([], [literal("")], [optional("dash", [literal("-")])]))
  expect verdict([alternatives("x", [a])]) == "the branch a (part 0.0) has a body that can be empty"
}

test "a branch has names of its own, and no clash inside it" {
  a = branch("a", [literal("a"), int("n")])
  expect verdict([int("n"), alternatives("a", [a, branch("n", [literal("b"), int("n")])])])
    == "accepted"
  expect verdict([alternatives("x", [a, branch("b", [int("n"), literal("-"), int("n")])])])
    == "the field n (part 0.1.2) has the same name as a part before it"
  expect verdict([alternatives("x", [a, branch("b", [int("n"), int("m")])])])
    == `"0" could continue the field n (part 0.1.0) or start the field m (part 0.1.1)`
}

test "a clash is found into and out of any branch" {
  x = alternatives("x", [branch("a", [literal("a")]), branch("b", [int("n")])])
  expect verdict([x, int("m")])
    == `"0" could continue the field n (part 0.1.0) or start the field m (part 1)`
  expect verdict([int("m"), x])
    == `"0" could continue the field m (part 0) or start the field n (part 1.1.0)`
}
