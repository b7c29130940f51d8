import /test/helpers/internals { tables_from }
import ./example

// Returns the origin and the cost of each root in the padded chart.
fn padded_roots(grammar: Str, fragment: Str) -> List<(Size, Count)> {
  chart = fill_padded(tables_from(grammar), fragment.words().list(), Placement {})
  chart.roots.map(root => (chart.items[root].origin, chart.items[root].cost)).sorted()
}

test "a padded chart tells an open root from a complete one" {
  expect padded_roots(`s = "a" "b"`, "a b") == [(1, Count(0))]
  expect padded_roots(`s = "x" "y" "a"`, "a") == [(0, Count(2))]
  expect padded_roots("s = sign 'n'\nsign = | '-' '-' '-'", "n") == [(0, Count(3)), (1, Count(0))]
  expect padded_roots("s = 'n' unit\nunit = | 'k' 'm'", "n") == [(1, Count(0)), (1, Count(2))]
}

test "a construct above the one that holds the fragment isn't a root" {
  expect padded_roots("s = t | '(' s ')'\nt = 'a' 'b'", "a b") == [(1, Count(0))]
}

test "a padded chart's example has the tokens that its wildcards stood for" {
  tables = tables_from(`s = "n" | "(" s ")" | "[" s "," s "]"`)
  found = example.cheapest(tables, fill_padded(tables, [")", ",", "("], Placement {}))
  expect found.prefix == ["[", "(", "n"] and found.suffix == ["n", ")", "]"]
}
