test "each kind of value is read back by its name" {
  inner = Values().with_int("page", 2)
  values = Values()
    .with_int("id", 7)
    .with_text("slug", "hello")
    .with_optional("paging", inner)
    .with_optional("draft", none)
    .with_repeated("pages", [inner, inner])
    .with_branch("route", "list", inner)

  expect values.text("slug") == "hello" and values.int("id") == 7
  expect values.optional("paging") == inner and values.optional("draft") is none
  expect values.repeated("pages") == [inner, inner]
  expect values.branch("route") == Chosen { name: "list", values: inner }
}

test "a misspelled name or the wrong kind isn't mistaken for an absent option" {
  values = Values().with_int("id", 7)
  expect values.optional("ids") fails NoSuchValue { name: "ids", kind: :optional }
  expect values.optional("id") fails NoSuchValue { name: "id", kind: :optional }
  expect values.text("id") fails NoSuchValue { name: "id", kind: :text }
  expect values.repeated("id") fails NoSuchValue { name: "id", kind: :repeated }
  expect values.branch("id") fails NoSuchValue { name: "id", kind: :branch }
  expect values.int("ID") fails NoSuchValue { name: "ID", kind: :int }
}

expect "{NoSuchValue { name: "id", kind: :int }}" == "no integer is named id"
expect "{NoSuchValue { name: "route", kind: :branch }}" == "no set of alternatives is named route"
