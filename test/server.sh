#!/bin/sh
# Runs the server that README.md shows, and checks that it undoes a path's escapes just once.
set -eu

package=$PWD
work=$(mktemp -d)
server=
trap '[ -z "$server" ] || kill "$server"; rm -rf "$work"' EXIT

stet new "$work/server" server empty >/dev/null
cd "$work/server"
stet add "$package" local/twoway >/dev/null
awk 'BEGIN { RS = "```" } sub(/^stet\n/, "") && /http\.serve/' "$package/README.md" >src/main.stet
test -s src/main.stet || { echo "README.md shows no server" >&2; exit 1; }
stet build src/main.stet --dev -o server

# It picks a free port, and prints it when it's ready.
PORT=0 timeout 60 ./server >ready &
server=$!
until test -s ready; do
  kill -0 "$server"
  sleep 0.1
done
port=$(tr -cd 0-9 <ready)

get() { curl --silent --show-error --noproxy '*' "http://127.0.0.1:$port$@"; }

for name in bob Zo%C3%AB %2541 'bob?tab=2' 50%25 'why%3F?a=%3F'; do
  get "/users/$name"
  echo
done >replies

diff - replies <<'END'
Hello, bob
Hello, Zoë
Hello, %41
Hello, bob
Hello, 50%
Hello, why?
END

test "$(get /posts/7 --output reply --write-out '%{http_code}')" = 404
