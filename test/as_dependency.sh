#!/bin/sh
# Adds the package to an empty program. A user's build relies on fewer of the package's claims than
# `stet prove` does here, so it can reject an index that passes in this project.
set -e
package=$PWD
user=$(mktemp -d)
trap 'rm -rf "$user"' EXIT
cd "$user"
stet new . tool empty
stet add "$package" local/layout
