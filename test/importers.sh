#!/bin/sh
# Releases and runs programs that import the package, as a user would.
#
# An importer proves again the claims that its own code relies on, and it doesn't always find the
# proofs that were found here. Neither `stet prove deps` nor this package's own release shows that.
. test/common.sh

# The README's examples print what their comments say. Its server is in server.sh.
readme_importer post
expect_release_prints <<'END'
/users/Zo%C3%AB/posts/42/page/2
Zoë
at byte 18, expected "/page/" or the end of the text
"0" could continue the field major (part 0) or start the field minor (part 1)
END

readme_importer routes
expect_release_prints <<'END'
/pages/about-us
42
at byte 1, expected "posts/" or "pages/" or the end of the text
END

readme_importer search
expect_release_prints <<'END'
/search?q=red+fox
/search?q=C%2B%2B+jobs
red fox
red fox
true
END

# The demo makes every kind of part.
new_importer demo
for file in "$package"/demo/*; do
  sed 's|^import twoway|import local/twoway|' "$file" >"src/${file##*/}"
done
stet release
out/main | grep -Fx '20270106_B07_left%20kidney+dapi+gfp.tiff'

# A program can prove claims of its own from the package's, even for its own record type.
new_importer law
cat >src/main.stet <<'END'
import local/twoway { Template, Values, int, literal }

pub data Point { x: Int, y: Int }

fn point_values(point: Point) -> Values { Values().with_int("x", point.x).with_int("y", point.y) }

fn point_from(values: Values) -> Point { Point { x: values.int("x"), y: values.int("y") } }

pub proof fn points_come_back(template: Template, point: Point) {
  claim if template.print(point, point_values) returns text {
    template.parse(text, point_from) == point
  }
}

pub fn respelled(name: Str, path: Str) -> Text {
  claim never panics except ["deep recursion"]

  template = Template([literal("/"), twoway.text(name)])
  template.print_values(template.parse_values(path))
}

pub fn file_name(keep: AsciiSet, path: Str) -> Text {
  claim never panics except ["deep recursion"]

  Template([literal("/"), twoway.segment("name", keep)]).parse_values(path).text("name")
}

fn main() {
  template = Template([int("x"), literal(","), int("y")])
  Console.print(template.print(template.parse("03,4", point_from), point_values))
  Console.print(respelled("page", "/%61"))
  Console.print(file_name(".", "/.%65nv"))
}
END
expect_release_prints <<'END'
3,4
/a
.env
END

# The package's claims don't stop a conversion from printing, panicking or looping.
new_importer unruly
cat >src/main.stet <<'END'
import local/twoway { Template, Values, int }

fn steps_to_one(start: Int) -> Int {
  if start < 1 { panic("there's no way to 1") }
  var n = start, steps = 0
  while n != 1 {
    n = if n % 2 == 0 { n / 2 } else { 3 * n + 1 }
    steps += 1
  }

  steps
}

fn main() {
  template = Template([int("n")])
  steps = template.parse("6", values => {
    Console.print("converting")
    steps_to_one(values.int("n"))
  })

  Console.print(template.print(steps, n => Values().with_int("n", steps_to_one(n))))
}
END
expect_release_prints <<'END'
converting
3
END
