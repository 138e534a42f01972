// This file is only here for its proofs, and the package's users can't import it.
//
// A proof covers only the step functions, combiners and totals that the package itself uses. So
// this adds some that look up their answers in tables. A proof has to hold for every table, and a
// table can give any answer to anything that a step is shown.

part proofs/proved

import bytes { Bytes }
import ./components
import ./envelope
import ./graphs { Edge, Graph, UnknownNode }
import ./hops
import ./thinknode {
  Algorithm, BadAddress, BadChange, Change, Checkpoint, LoadError, Names, Node, Outcome, Report,
  Run, SaveError,
}
import ./totals { Summable }

pub type AnyRun = Run<Int, Int, Int, AnyTotal>
pub type AnyAlgorithm = Algorithm<Int, Int, Int, AnyTotal>
pub type AnyCheckpoint = Checkpoint<Int, Int, Int, AnyTotal>
pub type AnyOutcome = Outcome<Int, Int, Int, AnyTotal>

// The answers of some function of two Ints.
pub type Operation = Map<(Int, Int), Int>

fn operate(earlier: Int, later: Int, operation: Operation) -> Int {
  operation.get((earlier, later)) else earlier
}

// With a plain Int as the total, a proof wouldn't notice contributions being added out of order.
pub data AnyTotal is Bytes { value: Int, addition: Operation }

pub AnyTotal is Summable {
  fn add(edit self, other: AnyTotal) { @value = operate(@value, other.value, @addition) }
}

// All that a step is shown.
pub data Situation {
  id: Int,
  state: Int,
  edges: List<Edge<Int>>,
  round: Int,
  node_count: Int,
  total: Int?,
  was_woken: Bool,
  inbox: List<Int>,
}

fn step_from_table(
  node: Node<Int, Int, AnyTotal>,
  inbox: [Int],
  outcomes: Map<Situation, AnyOutcome>,
) -> AnyOutcome {
  // This names every field, so that one that's added to Node has to be added here too.
  Node { id, state, edges, round, node_count, total, was_woken } = node
  situation = Situation {
    id,
    state,
    edges,
    round,
    node_count,
    total: total?.value,
    was_woken,
    inbox,
  }

  outcomes.get(situation) else Outcome { state }
}

pub fn start_from_tables(
  take graph: Graph<Int>,
  states: Map<Int, Int>,
  take outcomes: Map<Situation, AnyOutcome>,
  take combination: Operation?,
) -> AnyRun {
  algorithm = Algorithm {
    step: step_from_table(_, _, outcomes),
    combine: if combination is some(operation) { operate(_, _, operation) } else { none },
  }

  Run.new(graph, algorithm, node => states.get(node) else 0)
}

// These put the examples in this proof. Otherwise they're proved as a program of their own,
// which never calls `advance`, and so reports its invariants as not proved.
pub fn label_components(graph: Graph<Int>) -> List<Int> { components.label(graph) }

pub fn count_hops(graph: Graph<Int>, source: Int) -> List<Int?> fails UnknownNode {
  hops.count(graph, source)
}

pub fn grow_components(edit run: Run<Int, Int, Int>, from: Int, to: Int, weight: Int)
    fails UnknownNode {
  _ = components.add_node(edit run)
  components.add_edge(edit run, from, to, weight)
}

pub fn grow_hops(edit run: Run<Int?, Int, Int>, from: Int, to: Int, weight: Int) fails UnknownNode {
  _ = hops.add_node(edit run)
  hops.add_edge(edit run, from, to, weight)
  hops.add_edges(edit run, [(from, to, weight)])
}

// This puts batches in the proof, for any combiner.
pub fn change_any_run(edit run: AnyRun, take batch: List<Change<Int, Int, Int>>) fails BadChange {
  run.change(batch)
}

// A report sums to the same activity after records are dropped as it did before.
pub fn dropping_keeps_the_sums(edit run: AnyRun, count: Size) -> Bool {
  claim result

  earlier = run.report()
  run.keep_rounds(count)
  run.report().activity() == earlier.activity()
}

type Ending = reported(Report<Int, Int, AnyTotal>) | failed(BadAddress)

// Wherever a run is paused and resumed, and however often, it ends with the same report or the same
// bad address. An `advance` only fails with that address, and trying again changes nothing.
pub fn pausing_changes_nothing(
  start: AnyCheckpoint,
  algorithm: AnyAlgorithm,
  stretches: [Size],
) -> Bool {
  claim result

  run = Run.resume(start, algorithm)
  expected = ending_of(run)
  spec whole = rounds_until(run, expected)

  var paused = copy run
  spec var played = 0
  for stretch in stretches {
    invariant played >= 0 and identical(run.after(played), some(paused))
    invariant identical(paused, Run.resume(paused.checkpoint, algorithm))

    spec before = paused
    failure = try_to_advance(edit paused, stretch)
    spec more = if failure is some(problem) {
      rounds_until(before, :failed(problem))
    } else {
      stretch
    }

    proof run.rounds_add_up(played, more)
    spec played += more
    if failure is some(problem) {
      proof has_one_ending(run, played, :failed(problem), whole, expected)
      if expected != :failed(problem) { return false }
    }

    paused = Run.resume(paused.checkpoint, algorithm)
  }

  ending = ending_of(paused)
  proof {
    rest = rounds_until(paused, ending)
    run.rounds_add_up(played, rest)
    has_one_ending(run, played + rest, ending, whole, expected)
  }

  ending == expected
}

fn try_to_advance(edit run: AnyRun, round_count: Size) -> BadAddress? {
  run.advance(round_count) catch problem { return problem }
  none
}

fn ending_of(run: AnyRun) -> Ending {
  claim comes_to(run, rounds_until(run, result), result)

  :reported(run.finish() catch problem { return :failed(problem) })
}

// A checkpoint that's written by `bytes.encode` is always accepted, and is read back as it was.
pub proof fn bare_checkpoint_is_read_back(checkpoint: Checkpoint<Int, Int, Int, Int>) {
  claim identical(
    bytes.try_decode<Checkpoint<Int, Int, Int, Int>>(bytes.encode(checkpoint)),
    some(checkpoint),
  )

  maps_go_by_entries()
}

// A save is loaded by its own algorithm, and gives just the run that was saved.
pub fn loading_undoes_saving(start: AnyCheckpoint, algorithm: AnyAlgorithm) -> AnyRun?
    fails SaveError {
  claim if succeeds { identical(result, some(Run.resume(start, algorithm))) }

  proof maps_go_by_entries()
  saved = Run.resume(start, algorithm).save()
  Run.load(saved, algorithm) catch _ { return none }
}

// A whole save is loaded by an algorithm of exactly the same name, and by no other.
pub fn only_its_own_name_loads(
  start: AnyCheckpoint,
  saver: AnyAlgorithm,
  loader: AnyAlgorithm,
) -> LoadError? fails SaveError {
  claim if saver.name is none { fails :unnamed }
  claim if succeeds and loader.name is none { result == :unnamed }
  claim if succeeds and saver.name is some(saved) and loader.name is some(given) {
    if saved == given { result is none } else { result == :other_algorithm(Names { saved, given }) }
  }

  refusal_of(Run.resume(start, saver).save(), loader)
}

// A save with any one byte changed is refused as damaged, whichever algorithm it's loaded with.
pub fn changed_byte_is_refused(run: AnyRun, algorithm: AnyAlgorithm, at: Size, byte: u8) -> Bool {
  claim if algorithm.name is not none { result }

  var saved = run.save() catch _ { return true }
  if at >= saved.size or saved[at] == byte { return true }
  spec whole = saved
  saved[at] = byte
  proof envelope.shows_change(whole, saved, at)
  refusal_of(saved, algorithm) == :damaged
}

// So is one that's cut short, or has anything added to its end.
pub fn changed_end_is_refused(run: AnyRun, algorithm: AnyAlgorithm, changed: [u8]) -> Bool {
  claim if algorithm.name is not none { result }

  saved = run.save() catch _ { return true }
  is_cut = changed.size < saved.size and saved.starts_with(changed)
  is_added_to = changed.size > saved.size and changed.starts_with(saved)
  if not (is_cut or is_added_to) { return true }
  refusal_of(changed, algorithm) == :damaged
}

fn refusal_of(saved: [u8], algorithm: AnyAlgorithm) -> LoadError? {
  claim never panics

  _ = Run.load(saved, algorithm) catch refusal { return refusal }
  none
}
