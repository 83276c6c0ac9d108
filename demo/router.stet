// Builds and matches the paths of a blog, with one template for all of its routes.

import twoway { Branch, Template, Values, alternatives, branch, int, literal, optional, segment }

data Post { author: Text, id: Int, page: Int? = none }

type Route = home | profile(Text) | post(Post)

data UnknownRoute { name: Text }

fn route_values(route: Route) -> Values {
  inner = match route {
    :home => Values()
    :profile(author) => Values().with_text("author", author)
    :post(post) => post_values(post)
  }

  Values().with_branch("route", route.name, inner)
}

fn route_from(values: Values) -> Route {
  chosen = values.branch("route")
  match chosen.name {
    "home" => :home
    "profile" => :profile(chosen.values.text("author"))
    "post" => :post(post_from(chosen.values))
    else => fail UnknownRoute { name: chosen.name }
  }
}

fn post_values(post: Post) -> Values {
  Values()
    .with_text("author", post.author)
    .with_int("id", post.id)
    .with_optional("paging", post.page.map(page => Values().with_int("page", page)))
}

fn post_from(values: Values) -> Post {
  Post {
    author: values.text("author"),
    id: values.int("id"),
    page: values.optional("paging").map(paging => paging.int("page")),
  }
}

fn routes() -> List<Branch> {
  author = segment("author", keep: "-")
  paging = optional("paging", [literal("/page/"), int("page", min: 1)])
  [
    branch("home", [literal("/")]),
    branch("profile", [literal("/users/"), author]),
    branch("post", [literal("/users/"), author, literal("/posts/"), int("id"), paging]),
  ]
}

pub fn show() {
  // This path would also be the profile of someone called "new".
  sign_up = branch("sign_up", [literal("/users/new")])
  _ = Template([alternatives("route", routes() + [sign_up])]) catch e {
    Console.print("Refused: {e}")
  }

  router = Template([alternatives("route", routes())])
  Console.print(router.print(Route.post(Post { author: "Zoë", id: 42, page: 2 }), route_values))
  Console.print(router.print(Route.profile("Zoë/B"), route_values) catch e { "Not printed: {e}" })

  for path in ["/", "/users/bob", "/users/mary-ann/posts/007", "/users/bob/posts/7.html"] {
    route = router.parse(path, route_from) catch e {
      Console.print("{path} isn't a route: {e}")
      continue
    }

    page = match route {
      :home => "the home page"
      :profile(author) => "{author}'s profile"
      :post(post) => "post {post.id} by {post.author}"
    }

    Console.print("{path} is {page}, at {router.print(route, route_values)}")
  }
}
