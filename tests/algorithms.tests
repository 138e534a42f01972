// The algorithms that the tests share. The two steps are README.md's.
import thinknode { Algorithm, AlgorithmName, Node, Outcome, Run }
import ./shapes { readme_graph }

const scores = [9, 1, 2, 3]

fn spread_highest(node: Node<Int>, inbox: [Int]) -> Outcome<Int, Int> {
  highest = max(node.state, inbox.max() else node.state)
  is_news = node.was_woken or highest > node.state
  Outcome { state: highest, messages: if is_news { node.to_neighbors(highest) } else { [] } }
}

fn higher(a: Int, b: Int) -> Int { max(a, b) }

pub fn highest_named(name: AlgorithmName?) -> Algorithm<Int, Int> {
  Algorithm { step: spread_highest, combine: higher, name }
}

pub fn start_highest(name: AlgorithmName?) -> Run<Int, Int> {
  Run.new(readme_graph(), highest_named(name), node => scores[node])
}

pub fn finished_highest() -> Run<Int, Int> {
  var run = start_highest("highest 1")
  run.play_on()
  run
}

// First the highest scores spread. Then, when it's woken, each node adds its score to the total.
fn spread_then_sum(node: Node<Int, (), Int>, inbox: [Int]) -> Outcome<Int, Int, (), Int> {
  if node.was_woken and node.round > 0 {
    return Outcome { state: node.state, contribution: node.state }
  }

  highest = max(node.state, inbox.max() else node.state)
  is_news = node.round == 0 or highest > node.state
  Outcome { state: highest, messages: if is_news { node.to_neighbors(highest) } else { [] } }
}

pub fn finished_two_phases() -> Run<Int, Int, (), Int> {
  var job = Run.new(readme_graph(), Algorithm { step: spread_then_sum }, node => scores[node])
  job.play_on()
  job.change([:wake_all])
  job.play_on()
  job
}

// A combiner whose result shows the order and the grouping of its calls.
pub fn bracket(earlier: Text, later: Text) -> Text { "({earlier} {later})" }
