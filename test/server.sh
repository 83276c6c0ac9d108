#!/bin/sh
# Runs the server that README.md shows, and checks that it undoes a path's escapes just once.
. test/common.sh

readme_importer server server
stet build src/main.stet --dev -o server

# It picks a free port, and prints it when it's ready.
PORT=0 timeout 60 ./server >ready &
server=$!
until test -s ready; do
  kill -0 "$server"
  sleep 0.1
done
port=$(tr -cd 0-9 <ready)

get() { curl --silent --show-error --noproxy '*' "http://127.0.0.1:$port$@"; }

for name in bob Zo%C3%AB %2541 'bob?tab=2' 50%25 'why%3F?a=%3F'; do
  get "/users/$name"
  echo
done >replies

diff - replies <<'END'
Hello, bob
Hello, Zoë
Hello, %41
Hello, bob
Hello, 50%
Hello, why?
END

test "$(get /posts/7 --output reply --write-out '%{http_code}')" = 404
