import system { FakeStdout }

fn printed(fragment: Str) -> (u8, Text) {
  var stdout = FakeStdout.new()
  code = with Console = edit stdout { explain(fragment.words().list()) }
  (code, stdout.out.utf8_lossy())
}

test "the sample is explained" {
  expected = """
    prefix:     while ( 1 ) \{ x = (
    fragment:   1 ) ; y = x ; } while ( y +
    suffix:     1 ) \{ x = 1 ; }
    open left:  program > program > statement > program > program > statement > sum > term
    complete:   sum `1`
    complete:   statement `y = x ;`
    complete:   sum `y`
    open right: program > statement > sum
    There are other readings.

    """

  expect printed(sample) == (0, expected)
}

test "a bad token is named" {
  (code, text) = printed("x = ( y ;")
  expect code == 1 and text.starts_with("Nothing explains `;` at index 4.")
}
