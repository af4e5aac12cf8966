#!/bin/sh
# Adds the library to a new project, as a user would, and runs the demo there.
set -e
library=$(cd "$(dirname "$0")/.." && pwd)
folder=$(mktemp -d)
trap 'rm -rf "$folder"' EXIT

stet new "$folder/user" tool empty
cd "$folder/user"
stet add "$library" shop/moldseq
sed 's|^import moldseq|import shop/moldseq|' "$library/example/demo.stet" > src/main.stet
stet run > "$folder/printed"
printf 'lids ends at 205\ncups ends at 420\nlids is 5 late\n' | diff - "$folder/printed"
