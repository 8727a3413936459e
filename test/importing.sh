#!/bin/sh
# Checks each example in a program that has added the package, as a user who copies it would. Code
# in this project can do things that an importer can't, such as print any of the package's types.
set -eu
package=$PWD
folder=$(mktemp -d)
trap 'rm -rf "$folder"' EXIT

cd "$folder"
stet new app tool empty
cd app
stet add "$package" local/recovery

awk '/^```/ { is_code = /stet/; next } is_code' "$package/README.md" > "$folder/readme.stet"
status=0
for example in "$folder/readme.stet" "$package"/*/main.stet; do
  echo "Checking $example"
  sed 's#^import recovery#import local/recovery#' "$example" > src/main.stet
  stet check || status=1
done

exit $status
