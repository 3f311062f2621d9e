#!/bin/sh
# Starts the built server on an earlier release's data, and signs in to an account that joined by
# itself. src/screens/old_data.tests reads the rest.
set -e
export DATA=data
cp -R "$(dirname "$0")/old_data" "$DATA"
timeout 60 "$PROGRAM" &
trap 'kill $!' EXIT
curl --silent --fail --retry 30 --retry-delay 1 --retry-connrefused "$URL/healthz"
curl --silent --show-error --fail "$URL/_calls/account/sign_in" \
  --header "origin: $URL" --header "content-type: application/json" \
  --data '{"email": "eli@example.com", "password": "a-long-password"}'
