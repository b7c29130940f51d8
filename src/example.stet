// Turns a chart into a whole document that has the fragment in it, with that document's derivation.

import ./chart { Chart, Item }
import ./contexts { context_of }
import ./count { Count }
import ./numbered { Part }
import ./shortest { DottedRule }
import ./tables { Tables }

pub data Example {
  // The rules of the document's tree, with parents first and then from left to right.
  steps: List<Size> = [],
  prefix: List<Text> = [],
  suffix: List<Text> = [],

  // Whether the chart has another way to match the fragment's tokens.
  has_other_matches: Bool,
}

// The work is kept in a list and not done by recursion, since a fragment can nest to any depth.
type Task =
  | match_of(Size)       // Write an item's rule, and what it has matched so far.
  | opening(DottedRule)  // Write a rule, and the shortest text for its symbols before the dot.
  | shortest(Part)
  | fragment_token

type Writer {
  example: Example,
  tasks: List<Task> = [],  // The last is done first, so they're pushed from right to left.
  is_in_prefix: Bool,
}

// Returns an example with the fewest tokens. That's a shortest document if the fragment is empty.
pub fn cheapest(tables: Tables, chart: Chart) -> Example {
  var writer = Writer {
    example: Example { has_other_matches: chart.roots.size > 1 },
    is_in_prefix: not chart.frame.placement.starts_document,
  }

  match chart.roots.min_by(root => total_cost(tables, chart, chart.items[root])) {
    some(root) => writer.plan_document(tables, chart, root)
    none => writer.tasks.push(:shortest(:construct(tables.grammar.start)))
  }

  while writer.tasks.pop() is some(task) {
    match task {
      :match_of(id) => writer.plan_match(tables, chart, id)
      :opening(dotted) => writer.open(tables, dotted)
      :shortest(part) => writer.write_shortest(tables, part)
      :fragment_token => writer.is_in_prefix = false
    }
  }

  take writer.example
}

fn total_cost(tables: Tables, chart: Chart, root: Item) -> Count {
  root.cost.plus(context_of(tables.slots[root.slot].head, chart.frame.contexts(tables)).tokens)
}

// Plans the root item, inside the constructs of its shortest context.
fn Writer.plan_document(edit self, tables: Tables, chart: Chart, root: Size) {
  var construct = tables.slots[chart.items[root].slot].head, parents = List<DottedRule>()
  while context_of(construct, chart.frame.contexts(tables)).parent is some(dotted) {
    parents.push(dotted)
    construct = tables.grammar.productions[dotted.rule].head
  }

  for dotted in reverse parents { @plan_shortest(tables.body(dotted.rule)[dotted.dot + 1..]) }
  @plan_whole(tables, chart, root)
  for dotted in parents { @tasks.push(:opening(dotted)) }
}

// Plans an item's match, and the rest of its rule if the fragment's end cut it off.
fn Writer.plan_whole(edit self, tables: Tables, chart: Chart, id: Size) {
  dotted = tables.slots[chart.items[id].slot].dotted
  @plan_shortest(tables.body(dotted.rule)[dotted.dot..])
  @tasks.push(:match_of(id))
}

fn Writer.plan_match(edit self, tables: Tables, chart: Chart, id: Size) {
  item = chart.items[id]
  dotted = tables.slots[item.slot].dotted
  if item.has_other_links { @example.has_other_matches = true }

  match item.link {
    :begun => @tasks.push(:opening(dotted))
    :token(previous) => @tasks.extend([:fragment_token, :match_of(previous)])
    :empty(previous) | :wildcard(previous) => {
      @tasks.extend([:shortest(tables.body(dotted.rule)[dotted.dot - 1]), :match_of(previous)])
    }
    :construct(previous, child) => {
      @plan_whole(tables, chart, child)
      @tasks.push(:match_of(previous))
    }
    :chain(previous, innermost) => {
      @plan_whole(tables, chart, innermost)
      var inner = innermost
      while inner != previous {
        inner = chart.next_in_chain(tables, inner)
        @tasks.push(:match_of(inner))
      }
    }
  }
}

fn Writer.plan_shortest(edit self, parts: [Part]) {
  for part in reverse parts { @tasks.push(:shortest(part)) }
}

fn Writer.open(edit self, tables: Tables, dotted: DottedRule) {
  @example.steps.push(dotted.rule)
  @plan_shortest(tables.body(dotted.rule)[..dotted.dot])
}

fn Writer.write_shortest(edit self, tables: Tables, part: Part) {
  match part {
    :token(token) => {
      edit side = if @is_in_prefix { @example.prefix } else { @example.suffix }
      side.push(tables.grammar.token_names[token])
    }
    :construct(construct) => {
      rule = shortest.text_of(construct, tables.texts).rule
      @open(tables, DottedRule { rule, dot: tables.body(rule).size })
    }
  }
}
