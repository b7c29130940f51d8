fn lines(text: Str) -> List<Text> { read_rules(text).map(rule => "{rule}") }

test "each alternative is a rule, and a definition runs until the next one" {
  text = """
    # Lists
    list = "[" items "]"  # of anything
         | "[" "]"
    items = | items item-2
    item-2
      = 'x'
    """

  expect lines(text)
    == [`list = "[" items "]"`, `list = "[" "]"`, `items =`, `items = items item-2`, `item-2 = "x"`]
}

test "a token can hold the notation's own marks" {
  expect read_rules(`s = "#" '"' "'" "|" "=" " é " s`)[0].body == [
    :token("#"),
    :token("\""),
    :token("'"),
    :token("|"),
    :token("="),
    :token(" é "),
    :construct("s"),
  ]

  expect lines(`s = '"' "'"`) == [`s = '"' "'"`]
}

test "a mistake is reported where it is" {
  expect read_rules("") fails scan.ParseError { line: 1, column: 1, .. }
  expect read_rules(`s "a"`) fails scan.ParseError { line: 1, column: 3, .. }
  expect read_rules("s = t\nt = \"a\nu = \"b\"") fails scan.ParseError { line: 2, column: 5, .. }
  expect read_rules(`s = 'a`) fails scan.ParseError { line: 1, column: 5, .. }
  expect read_rules(`s = "a" | ""`) fails scan.ParseError { line: 1, column: 11, .. }
  expect read_rules(`s = "a"*`) fails scan.ParseError { line: 1, column: 8, .. }
  expect read_rules(`s = "a" = "b"`) fails scan.ParseError { line: 1, column: 9, .. }
}

table Piece | spelling: Str {
  word      | " s"
  equals    | "="
  bar       | "|"
  token     | `"a"`
  double    | `"`
  single    | "'"
  comment   | "#"
  line_feed | "\n"
  accent    | "é"
}

test "rules that were read can be printed and read again" (pieces: List<Piece>) {
  text = "s =" + pieces.map(piece => piece.spelling).join("")
  rules = read_rules(text) catch _ { return }
  expect read_rules(lines(text).join("\n")) == rules
}

fn complaint(text: Str) -> Text {
  _ = read_rules(text) catch e { return "{e.line}:{e.column} {e.message}" }
  "none"
}

test "a definition's name must be the first thing on its line" {
  message = `a definition must begin its line: if the = is a token, it needs quotes, as in "="`
  expect complaint(`stmt = "let" name = value`) == "1:14 {message}"
  expect complaint("assign = name = value") == "1:10 {message}"
  expect complaint(`a = "x" b = "y"`) == "1:9 {message}"
  expect complaint("s = t\n  | u # c\n = v") == "2:5 {message}"

  expect lines("  s\n  = 'a' | t\nt = '='") == [`s = "a"`, "s = t", `t = "="`]
}

test "two bars need something between them" {
  message = `two bars can't touch: a token needs quotes, as in "||", and an empty rule is | |`
  expect complaint("e = t | e || t") == "1:11 {message}"
  expect complaint("e = ||| t") == "1:5 {message}"

  expect lines(`s = "a" | | "b"`) == [`s = "a"`, "s =", `s = "b"`]
  expect lines("s =|'a'|#\n|") == ["s =", `s = "a"`, "s =", "s ="]
}

test "neither of those applies inside quotes or a comment" {
  expect lines("e = t | e '||' t # a || b = c\nt = 'n = m'")
    == ["e = t", `e = e "||" t`, `t = "n = m"`]
}

test "LF, CR LF and a lone CR each end a line" {
  end = each("\n", "\r\n", "\r")
  expect lines("s = \"a\" # first{end}| \"b\"") == [`s = "a"`, `s = "b"`]
  expect lines("s = t{end}t = 'a'") == ["s = t", `t = "a"`]
  expect read_rules("s = \"a\"{end}t = +") fails scan.ParseError { line: 2, column: 5, .. }
  expect complaint("s = \"a{end}t = \"b\"") == "1:5 this quote isn't closed on its line"
}

// An error's offset is given as the text from there on, with its lines ending in LF.
fn outcome(text: Str, end: Str) -> Text {
  written = text.replace("\n", end)
  rules = read_rules(written) catch e {
    return "{e.line}:{e.column} {e.message}, at {written[e.offset..].replace(end, "\n")}"
  }

  "{rules}"
}

test "any text gives the same rules or error with each line ending" (rows: List<List<Piece>>) {
  spelled = rows.map(row => row.map(piece => piece.spelling).join(""))
  text = each("", "s =", "s = #") + spelled.join(each("\n", "\nt ="))
  expect outcome(text, each("\r\n", "\r")) == outcome(text, "\n")
}

test "a bar, or an = after a line's first name, can lose its quotes without a complaint" {
  expect lines("e = t | e | t") == ["e = t", "e = e", "e = t"]
  expect lines("s = \"let\"\n  name = value") == [`s = "let"`, "name = value"]
}

test "columns count characters" {
  expect read_rules(`s = "é" +`) fails scan.ParseError { line: 1, column: 9, .. }
}
