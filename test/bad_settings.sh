#!/bin/sh
# With a threshold that would protect nobody, the server stops before it touches its data.
fail() { echo "$setting: $1" >&2; exit 1; }

for setting in MIN_CONTRIBUTORS=2 MAX_SHARE_PERCENT=100; do
  name=${setting%=*}
  mkdir "$name"
  env "$setting" DATA="$name" timeout 30 "$PROGRAM" 2> "$name.log"
  case $? in
    0) fail "it exited with 0" ;;
    124) fail "it started" ;;
  esac

  grep -q "$name" "$name.log" || fail "it didn't name the setting"
  [ -z "$(ls -A "$name")" ] || fail "it wrote in its folder for data"
done
