#!/bin/sh
# Releases programs that add the package as README.md says. Each release has to prove the package's
# claims again, and gets neither proofs/found/ nor a cache. That takes minutes, so the gate leaves
# this out. Run it from the project's top after changing any code or proof.
set -e
package=$PWD
folder=$(mktemp -d)
trap 'rm -r "$folder"' EXIT

# Releases and runs the program on standard input, and leaves what it printed in $folder/NAME.out.
release() (
  cd "$folder"
  stet new "$1" tool > /dev/null
  cd "$1"
  rm src/main.tests src/rules.stet test/run.sh
  cat > src/main.stet
  stet add "$package" local/delalloc
  STET_CACHE="$folder/$1.cache" stet release
  out/main > "$folder/$1.out"
)

# Prints README.md's block of code in a language.
readme_block() { sed -n "/^\`\`\`$1\$/,/^\`\`\`\$/p" README.md | sed '1d;$d'; }

readme_block stet | release example
readme_block text | diff - "$folder/example.out"
