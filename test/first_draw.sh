#!/bin/sh
# Only the built server draws a page's first screen, and it never sees a link's code. That screen
# mustn't tell a member that their link is dead.
set -e
"$PROGRAM" &
server=$!
trap 'kill $server' EXIT
page=$(curl --silent --fail --retry 30 --retry-delay 1 --retry-connrefused "$URL/letter")
case $page in
  *"ask the secretary"*) echo "The first screen of /letter calls the link dead."; exit 1 ;;
  *"<body"*) ;;
  *) echo "/letter isn't a page."; exit 1 ;;
esac
