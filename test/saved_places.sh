#!/bin/sh
# Keeping a type in a run mustn't change what `stet check` says of a change to it. This tries each
# change with the type saved by itself, and then in each place where a run holds a user's values.
set -e
. test/new_user.sh

# Takes the type that the program saves, and the declaration of Item.
write_program() {
  cat > src/main.stet <<END
import bytes { Bytes }
import me/thinknode
import me/thinknode/totals { Summable }

$2

Item is Summable {
  fn add(edit self, other: Item) { self = other }
}

fn main() { Console.print("{bytes.try_decode<$1>([]) is none}") }
END
}

# Takes the same, and prints whether the check passes, or else the value that it says would be lost.
verdict_on() {
  write_program "$1" "$2"
  if stet check > check.txt 2>&1; then
    echo passed
  else
    grep -o -m 1 'For example, `Item {[^`]*`' check.txt || cat check.txt
  fi
}

# Takes the type that the program saves.
verdicts_for() {
  rm -rf saved
  write_program "$1" 'data Item is Bytes { size: u32 }'
  stet accept >&2
  verdict_on "$1" 'data Item is Bytes { size: u32, note: Text? = none }'
  verdict_on "$1" 'data Item is Bytes { size: Int }'
  verdict_on "$1" 'data Item is Bytes { size: u8 }'
  verdict_on "$1" 'data Item is Bytes { size: u32 } where size != 5'
}

verdicts_for Item > alone.txt
cat alone.txt
test "$(grep -c '^passed' alone.txt) $(grep -c '^For example' alone.txt)" = '2 2'

for types in 'Item, Int' 'Int, Item' 'Int, Int, Item' 'Int, Int, (), Item' 'Item, Int, (), F64'; do
  echo "In a Checkpoint<$types>"
  verdicts_for "thinknode.Checkpoint<$types>" | diff alone.txt -
done
