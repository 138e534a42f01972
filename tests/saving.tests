import bytes { Bytes }
import thinknode { Algorithm, AlgorithmName, LoadError, Names, Node, Outcome, Run, SaveError }
import thinknode/components
import thinknode/graphs { Graph }
import thinknode/hops
import ./algorithms { highest_named, start_highest }
import ./erratic { Setup, expect_saving_is_harmless }
import ./shapes { path }

test "a hop count that's saved and loaded around every round ends as it should" {
  var run = Run.load(hops.start(path(6), 0).save(), hops.algorithm<()>())
  while not run.is_finished() {
    run.advance()
    run = Run.load(run.save(), hops.algorithm())
  }

  report = run.finish()
  expect report.states == [0, 1, 2, 3, 4, 5] and report.rounds.size == 6
  expect report.activity().steps == 11 and report.activity().messages_sent == 5
}

test "saving and loading change neither the report nor the failure" (setup: Setup) {
  expect_saving_is_harmless(setup, :save)
}

test "saving and loading change neither in long runs" {
  expect_saving_is_harmless(erratic.each_long_setup(), :save)
}

fn paused_highest(name: AlgorithmName?) -> Run<Int, Int> {
  var run = start_highest(name)
  run.advance(2)
  run
}

test "a run is loaded under the name that it was saved with" {
  report = Run.load(paused_highest("highest 1").save(), highest_named("highest 1")).finish()
  expect report.states == [9, 9, 9, 3] and report.activity().steps == 7
}

test "an algorithm with no name runs, but is neither saved nor loaded" {
  report = paused_highest(none).finish()
  expect report.states == [9, 9, 9, 3] and report.activity().steps == 7
  expect paused_highest(none).save() fails :unnamed
  expect Run.load(paused_highest("highest 1").save(), highest_named(none)) fails :unnamed
}

expect AlgorithmName.of("") is none and AlgorithmName.of(" ") is not none

data Nest is Bytes { inner: List<Nest> = [] }

fn nest_deeper(node: Node<Nest>, _inbox: [Int]) -> Outcome<Nest, Int> {
  Outcome { state: Nest { inner: [node.state] }, stays_awake: true }
}

test "a state that contains itself is saved, unless it's too deep to load" {
  algorithm = Algorithm { step: nest_deeper, name: "nest 1" }
  var run = Run.new(Graph<()>.new(1), algorithm, _ => Nest {})
  for _ in 0..300 {
    saved = run.save() catch _ { break }
    expect Run.load(saved, algorithm).states() == run.states()
    run.advance()
  }

  expect run.rounds().size > 50
  expect run.save() fails :too_deep
}

fn saved_hops() -> List<u8> {
  var run = hops.start(path(6), 0)
  run.advance(2)
  run.save()
}

fn with_bit_flipped(saved: [u8], bit: Int) -> List<u8> {
  var changed = copy saved
  changed[bit / 8] ^= 1 << (bit % 8)
  changed
}

test "a save with any one bit changed is refused as damaged" {
  saved = saved_hops()
  for bit in 0..8 * saved.size {
    expect Run.load(with_bit_flipped(saved, bit), hops.algorithm<()>()) fails :damaged
  }
}

test "a save that's cut short or added to is refused as damaged" {
  saved = saved_hops()
  algorithm = hops.algorithm<()>()
  for size in 0..saved.size { expect Run.load(saved[..size], algorithm) fails :damaged }
  expect Run.load(saved + [0], algorithm) fails :damaged
  expect Run.load(saved + saved, algorithm) fails :damaged
}

fn saved_components() -> List<u8> {
  var run = components.start(path(6))
  run.advance(2)
  expect run.states() == [0, 0, 1, 2, 3, 4]
  run.save()
}

test "another algorithm's save is refused with both names, and its own carries on" {
  saved = saved_components()
  expect Run.load(saved, highest_named("highest 1")) fails :other_algorithm(Names {
    saved: "thinknode/components 1",
    given: "highest 1",
  })

  report = Run.load(saved, components.algorithm<()>()).finish()
  expect report.states == [0, 0, 0, 0, 0, 0] and report.rounds.size == 7
}

test "a save that's both damaged and another algorithm's is refused as damaged" {
  saved = saved_components()
  for bit in 0..8 * saved.size {
    expect Run.load(with_bit_flipped(saved, bit), highest_named("highest 1")) fails :damaged
  }
}

test "the same step under a name that's nearly the same is another algorithm" {
  given = each("highest 2", "Highest 1", "highest 1 ", "highest", "highest 10")
  expect Run.load(paused_highest("highest 1").save(), highest_named(given)) fails refusal
    and refusal == :other_algorithm(Names { saved: "highest 1", given })
    and "{refusal}" == "the run was saved by \"highest 1\", not by \"{given}\""
}

test "a whole save with the right name is refused if it can't be read as the algorithm's types" {
  expect Run.load(saved_hops(), highest_named(hops.algorithm<()>().name)) fails :other_types
  expect Run.load(saved_hops(), hops.algorithm<F64>()) fails :other_types
}

test "each failure says what's wrong" {
  expect "{SaveError.unnamed}" == "a run can't be saved unless its algorithm has a name"
  expect "{SaveError.skipped_field}"
    == "the run has a type that skips a field, which a save would lose"
  expect "{SaveError.too_deep}" == "the run has a value that's nested too deeply to be loaded again"
  expect "{LoadError.unnamed}" == "a run can't be loaded unless its algorithm has a name"
  expect "{LoadError.damaged}" == "the bytes are damaged, or aren't a saved run"
  expect "{LoadError.other_types}" == "the saved run can't be read as the algorithm's types"
}
