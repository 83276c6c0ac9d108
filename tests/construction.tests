import twoway { Part, Template, digits, int, literal }
import ./helpers { verdict }

test "a name is used only once" {
  expect verdict([int("id"), literal("/"), digits("id", 2)])
    == "the field id (part 2) has the same name as a part before it"
}

test "limits that can't be met are refused" {
  expect verdict([literal("/"), each(int("n", 5, 4), digits("n", 2, max: 100), digits("n", 0))])
    == "the field n (part 1) has limits that can't be met"
}

test "templates are plain data" {
  parts: List<Part> = [literal("/"), int("id")]
  expect Template(parts).parts == parts
  expect Template(parts) == Template(parts) and Template(parts) != Template([])
}
