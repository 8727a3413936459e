#!/bin/sh
# Checks the demo in a program that has added the package, as a user who copies it would. Stet lets
# code in this folder do things that an importer can't, such as print any of the package's types.
set -eu
package=$PWD
folder=$(mktemp -d)
trap 'rm -rf "$folder"' EXIT

cd "$folder"
stet new app tool empty
cd app
stet add "$package" local/recovery

sed 's#^import recovery#import local/recovery#' "$package/demo/main.stet" > src/main.stet
stet check
