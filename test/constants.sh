#!/bin/sh
# Releases a program that keeps templates in constants, whose claims it has to prove from their
# values alone. They have every kind of part, and choices whose words start alike and differently.
# The largest choice and the largest table go round that proof as README.md says to, with just their
# parts in a constant.
. test/common.sh

new_importer constants
cat >src/main.stet <<'END'
import local/twoway {
  Template, alternatives, branch, choice, digits, int, letters, literal, optional, repeated,
  segment, text, word,
}

const genes = Template([
  choice("gene", List.filled_by(250, i => "GENE{i}")),
  literal(".tif"),
]) catch _ { panic("it has no clash") }

const countries = Template([
  choice("code", List.filled_by(250, i => "{Char('a' + u8(i / 26))}{Char('a' + u8(i % 26))}")),
  literal("/"),
]) catch _ { panic("it has no clash") }

const any_gene = choice("gene", List.filled_by(2000, i => "GENE{i}"))

const any_route = alternatives("route", List.filled_by(100, i => {
  branch("r{i}", [literal("/r{i}/"), segment("name")])
}))

const routes = Template([
  alternatives("route", [
    branch("day", [literal("/"), choice("country", ["de", "at"]), digits("day", 2)]),
    branch("file", [literal("/files/"), segment("name", ".", stand_in: '_')]),
  ]),
  optional("query", [literal("?"), word("key", letters), literal("="), text("value")]),
  repeated("marks", [literal("#"), int("line")]),
]) catch _ { panic("it has no clash") }

fn main() {
  Console.print(genes.parse_values("GENE57.tif").text("gene"))
  Console.print(countries.parse_values("de/").text("code"))
  Console.print(Template([any_gene]).parse_values("GENE1999").text("gene"))
  Console.print(Template([any_route]).parse_values("/r99/a").branch("route").name)
  Console.print(routes.print_values(routes.parse_values("/files/a%20b?q=x#07")))
}
END
expect_release_prints <<'END'
GENE57
de
GENE1999
r99
/files/a_b?q=x#7
END
