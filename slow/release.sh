#!/bin/sh
# Releases programs that add the package as README.md says. Each release has to prove the package's
# claims again, and gets neither proofs/found/ nor a cache. That takes minutes, so the gate leaves
# this out. Run it from the project's top after changing any code or proof.
set -e
package=$PWD
folder=$(mktemp -d)
trap 'rm -r "$folder"' EXIT

# Releases and runs the program on standard input, and leaves what it printed in $folder/NAME.out.
release() (
  cd "$folder"
  stet new "$1" tool > /dev/null
  cd "$1"
  rm src/main.tests src/rules.stet test/run.sh
  cat > src/main.stet
  stet add "$package" local/delalloc
  STET_CACHE="$folder/$1.cache" stet release
  out/main > "$folder/$1.out"
)

# Prints README.md's block of code in a language.
readme_block() { sed -n "/^\`\`\`$1\$/,/^\`\`\`\$/p" README.md | sed '1d;$d'; }

readme_block stet | release example
readme_block text | diff - "$folder/example.out"

# This program makes every call in README.md's table.
release every_call <<'END'
import local/delalloc { Options, Volume }

fn main() {
  var volume = Volume(Options { disk_blocks: 100, block_size: 16 }), buffer = [u8(0); 4]
  (file, scratch) = (volume.create(), volume.create())
  volume.set_aside(file, 0, 64)
  volume.write(file, 0, "first record, and ")
  volume.append(file, "the second")
  volume.flush(file)
  volume.free_range(file, 0, 18)
  volume.set_length(file, 24)
  volume.append(scratch, "x")
  Console.print("{volume.waiting_blocks} {volume.waiting_files().size}")
  volume.delete(scratch)
  volume.advance(1s)
  volume.flush_all()

  text = volume.read(file, 18, 3).utf8_lossy()
  Console.print("{text} {volume.read_into(file, 22, edit buffer)} {volume.size(file)}")
  Console.print("{volume.extents(file).size} {volume.available_blocks()}")
  Console.print("{volume.stats().extents_saved()} {volume.stats().requests_saved()}")
}
END
printf '2 2\nthe 2 24\n1 99\n0 3\n' | diff - "$folder/every_call.out"

# The search goes a little differently for each caller, so a proof that only just passes here can be
# lost in another program. Starting from nothing, the ordinary search has to find every one.
mkdir "$folder/bare"
cp -r package.stet delalloc.stet src tests "$folder/bare"
cd "$folder/bare"
STET_CACHE="$folder/bare.cache" stet prove --time-limit none
