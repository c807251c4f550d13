#!/bin/sh
# Has the server draw every screen, and fails on a panic or a screen that's sent undrawn. $PROGRAM
# can't show that, since a development build leaves all the drawing to the browser.
cd "$(dirname "$0")/.." || exit

missing=$(grep -ohE '\bat "/[^"]*"' site/src/*.stet | cut -c4- | while read -r address; do
  grep -qF "($address," src/drawing.tests || echo "$address"
done)
if [ -n "$missing" ]; then
  echo "Add these to the screens in src/drawing.tests: $missing"
  exit 1
fi

exec stet test --browser src/drawing.tests
