// A slow, plain model of grades and rivals, which calls nothing of the parser's.
//
// As in readings_model.tests, text is a path through points. The first point stands for anywhere
// before the fragment, and the last for anywhere after it. Every rule is applied between every two
// points until nothing changes, except where that would give the reading a node that's to be
// avoided.

import midparse { Grade, Node, Placement, Rule, Symbol }

// With `by_rule`, a matching node is avoided only if it has the same rule too.
pub data Avoided { node: Node, by_rule: Bool }

pub fn Avoided.covers(self, other: Node) -> Bool {
  (other.name, other.start, other.end) == (@node.name, @node.start, @node.end)
    and (other.is_open_left, other.is_open_right) == (@node.is_open_left, @node.is_open_right)
    and (other.rule == @node.rule or not @by_rule)
}

type World { rules: [Rule], last: Int, avoided: Avoided, costs: Costs = Map() }
type Costs = Map<(Symbol, Int, Int), Int>

pub fn grade(rules: [Rule], start: Str, tokens: [Str], placement: Placement, node: Node) -> Grade? {
  if node.start == node.end { return none }
  if fewest_around(rules, start, tokens, placement, Avoided { node, by_rule: false }) is not none {
    :guessed
  } else if fewest_around(rules, start, tokens, placement, Avoided { node, by_rule: true })
      is not none {
    :name_certain
  } else {
    :certain
  }
}

// Returns the fewest tokens around a reading that avoids the node, or none if no reading does.
pub fn fewest_around(
  rules: [Rule],
  start: Str,
  tokens: [Str],
  placement: Placement,
  avoided: Avoided,
) -> Int? {
  last = tokens.size + 2
  var world = World { rules, last, avoided }
  for at, token in tokens { world.costs[(:token(token), at + 1, at + 2)] = 0 }
  for symbol in rules.flat_map(rule => rule.body).filter(each => each is :token(_)) {
    for (a, b) in [(0, 0), (0, 1), (last - 1, last), (last, last)] {
      world.costs[(symbol, a, b)] = 1
    }
  }

  while world.apply_every_rule() {}
  var ends: List<(Int, Int)> = [(0, last - 1), (0, last), (1, last - 1), (1, last)]
  if placement.starts_document { ends.retain(((a, _)) => a == 1) }
  if placement.ends_document { ends.retain(((_, b)) => b == last - 1) }
  ends.filter_map(((a, b)) => world.costs.get((:construct(start), a, b))).min()
}

// Returns whether anything got cheaper.
fn World.apply_every_rule(edit self) -> Bool {
  var is_changed = false
  for number in 0..@rules.size {
    for a in 0..=@last {
      for (b, has_holder), cost in @costs_from(@rules[number].body, a) {
        // A construct whose child holds the whole fragment isn't part of the reading.
        if not has_holder and @is_avoided(number, a, b) { continue }
        if lower(edit @costs, (:construct(@rules[number].name), a, b), cost) { is_changed = true }
      }
    }
  }

  is_changed
}

fn World.is_avoided(self, rule: Int, a: Int, b: Int) -> Bool {
  node = @avoided.node
  @rules[rule].name == node.name
    and (max(a, 1) - 1, min(b, @last - 1) - 1) == (node.start, node.end)
    and (a == 0, b == @last) == (node.is_open_left, node.is_open_right)
    and (rule == node.rule or not @avoided.by_rule)
}

// Returns the least cost of reaching each point by matching these symbols, both with and without a
// construct among them that holds the whole fragment.
fn World.costs_from(self, body: [Symbol], from: Int) -> Map<(Int, Bool), Int> {
  var reached = Map.of_pairs([((from, false), 0)])
  for symbol in body {
    for (a, has_holder), so_far in replace(edit reached, Map()) {
      for b in a..=@last {
        cost = @costs.get((symbol, a, b)) else continue
        is_holder = symbol is :construct(_) and a <= 1 and b >= @last - 1
        _ = lower(edit reached, (b, has_holder or is_holder), so_far + cost)
      }
    }
  }

  reached
}

fn lower<K: Key + Copy + Owned>(edit costs: Map<K, Int>, key: K, cost: Int) -> Bool {
  if costs.get(key) is some(known) and known <= cost { return false }
  costs[key] = cost
  true
}
