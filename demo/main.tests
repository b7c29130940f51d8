import system { FakeStdout }

fn printed(fragment: Str) -> (u8, Text) {
  var stdout = FakeStdout.new()
  code = with Console = edit stdout { explain(fragment.words().list()) }
  (code, stdout.out.utf8_lossy())
}

test "the sample is explained" {
  // The rival's tree looks the same, since its rule differs only in what's cut off.
  tree = `program(... program~(... statement(... program(... program~(... statement(... sum~(... `
    + `term(... sum?(term("1")) ")")) ";")) statement(name("y") "=" sum(term(name("x"))) ";")) `
    + `"}")) statement("while" "(" sum(sum(term(name("y"))) "+" ...) ...) ...)`
  expected = """
    prefix:     while ( 1 ) \{ x = (
    fragment:   1 ) ; y = x ; } while ( y +
    suffix:     1 ) \{ x = 1 ; }
    open left:  program > program > statement > program > program > statement > sum > term
    complete:   sum `1`
    complete:   statement `y = x ;`
    complete:   sum `y`
    open right: program > statement > sum
    There are other readings.
    graded:     {tree}
    certain:    term `1`
    certain:    statement `y = x ;`
    certain:    sum `y`
    in doubt:   program `1 ) ; y = x ; }`
    rival:      {tree}
    its prefix: x = 1 ; while ( 1 ) \{ x = (
    its suffix: 1 ) \{ x = 1 ; }

    """

  expect printed(sample) == (0, expected)
}

test "a bad token is named" {
  (code, text) = printed("x = ( y ;")
  expect code == 1 and text.starts_with("Nothing explains `;` at index 4.")

  // No node is in doubt, so there's no rival.
  expect text.ends_with("certain:    name `x`\ncertain:    sum `y`\n")
}

test "a bad first token leaves only a shortest document to show" {
  (code, text) = printed("oops")
  expect code == 1
  expect text.starts_with("Nothing explains `oops` at index 0. Before it:\nprefix:     x = 1 ;\n")
  expect not text.contains("certain:") and not text.contains("rival:")
}

test "README.md's fragment is explained" {
  (code, text) = printed("x ; } y = (")
  expect code == 0 and text.starts_with("prefix:     while ( 1 ) \{ x =\n")
  expect text.lines().has("suffix:     1 ) ;")
  expect text.lines().filter(line => line.starts_with("certain:"))
    == ["certain:    term `x`", "certain:    name `y`"]
}
