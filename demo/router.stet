// Builds and matches the paths of a blog.

import twoway { Template, Values, int, literal, optional, text }

data Post { author: Text, id: Int, page: Int? = none }

fn post_values(post: Post) -> Values {
  Values()
    .with_text("author", post.author)
    .with_int("id", post.id)
    .with_optional("paging", post.page.map(page => Values().with_int("page", page)))
}

fn post_from(values: Values) -> Post {
  Post {
    author: values.text("author"),
    id: values.int("id"),
    page: values.optional("paging").map(paging => paging.int("page")),
  }
}

pub fn show() {
  route = Template([
    literal("/users/"),
    text("author", keep: "-"),
    literal("/posts/"),
    int("id"),
    optional("paging", [literal("/page/"), int("page", min: 1)]),
  ])

  Console.print(route.print(Post { author: "Zoë/B", id: 42, page: 2 }, post_values))

  for path in ["/users/mary-ann/posts/007", "/users/bob/posts/7.html"] {
    post = route.parse(path, post_from) catch e {
      Console.print("{path} isn't a post: {e}")
      continue
    }

    Console.print("{path} is post {post.id} by {post.author}, at {route.print(post, post_values)}")
  }
}
