#!/bin/sh
# Checks each example in a program that has added the package, as a user who copies it would. Code
# in this project can do things that an importer can't, such as print any of the package's types.
set -eu
package=$PWD
folder=$(mktemp -d)
trap 'rm -rf "$folder"' EXIT

cd "$folder"
stet new app tool empty
cd app
stet add "$package" local/recovery

# Each of README.md's programs gets a file, and so does the output that's shown after one.
awk -v folder="$folder" '
  /^```stet/ { file = folder "/readme" ++count ".stet"; next }
  /^```text/ { file = folder "/readme" count ".txt"; next }
  /^```/ { file = "" }
  file { print > file }
' "$package/README.md"

status=0
for example in "$folder"/readme*.stet "$package"/*/main.stet; do
  echo "Checking $example"
  sed 's#^import recovery#import local/recovery#' "$example" > src/main.stet
  stet check || status=1
  shown=${example%.stet}.txt
  if [ -f "$shown" ]; then stet run src/main.stet | diff "$shown" - || status=1; fi
done

exit $status
