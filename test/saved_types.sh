#!/bin/sh
# Releases a program that saves a run, and then changes that program's types. Only a separate
# program, with its own saved/, shows what `stet check` makes of each change.
set -e
. test/new_user.sh

# Takes the declarations of Score and Settings, and uses $total. The program prints a save, or loads
# the one that it's given and prints its state.
write_program() {
  cat > src/main.stet <<END
import bytes { Bytes }
import codec
import me/thinknode { Algorithm, Node, Outcome, Run }
import me/thinknode/graphs { Graph }

$1
$2

fn rest(node: Node<Score, (), $total>, _inbox: [Int]) -> Outcome<Score, Int, (), $total> {
  Outcome { state: node.state }
}

fn main() {
  _ = bytes.try_decode<Settings>(bytes.encode(Settings { limit: 7 }))
  algorithm = Algorithm { step: rest, name: "scores" }
  if Env.args().first() is some(hex) {
    saved = codec.from_hex(hex) else panic("that isn't hex")
    Console.print("{Run.load(saved, algorithm).states()[0]}")
  } else {
    Console.print(codec.hex(Run.new(Graph<()>.new(1), algorithm, _ => Score { points: 99 }).save()))
  }
}
END
}

expect_refusal_naming() {
  if stet check > check.txt 2>&1 || ! grep -qF "$1" check.txt; then
    cat check.txt
    echo "The check should have refused the change, naming $1."
    exit 1
  fi
}

score='data Score is Bytes { points: Int }'
noted_score='data Score is Bytes { points: Int, note: Text? = none }'
narrow_score='data Score is Bytes { points: u8 }'
score_in_tens='data ScoreV1 is Bytes { points: Int }
data Score { points: Int }

Score is Bytes {
  version = 2
  fn upgrade(take old: ScoreV1) -> Score { Score { points: old.points / 10 } }
}'
settings='data Settings is Bytes { limit: Int }'
narrow_settings='data Settings is Bytes { limit: u8 }'

for total in '()' Int; do
  echo "With $total as the total"
  rm -rf saved
  write_program "$score" "$settings"
  stet accept
  old_save=$(stet run)

  write_program "$noted_score" "$settings"
  stet check
  test "$(stet run -- "$old_save")" = 'Score { points: 99, note: none }'

  write_program "$narrow_score" "$settings"
  expect_refusal_naming 'Score { points:'

  write_program "$noted_score" "$narrow_settings"
  expect_refusal_naming 'Settings { limit:'

  # With a run or without, Stet asks whether a released type with a line was also saved by itself.
  write_program "$score_in_tens" "$settings"
  stet accept src/main.stet src/main.Score:same
  test "$(stet run -- "$old_save")" = 'Score { points: 9 }'

  # A program that has accepted nothing isn't asked.
  rm -r saved
  stet check
done
