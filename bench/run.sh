#!/bin/sh
# Runs bench/NAME.stet in an optimized build, which is what its time limits are for. A .stet file in
# test/ would get a development build, which takes two or three times as long.
#
# Usage, from the project's top: bench/run.sh NAME [ARGUMENT]
set -e
folder=$(mktemp -d)
trap 'rm -rf "$folder"' EXIT
stet build "bench/$1.stet" -o "$folder/program"
shift
"$folder/program" "$@"
