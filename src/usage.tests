// Mistakes on the command line, and its phrases and ids, which can hold any bytes.
import system
import server/scenarios { run_command }
import ./builder { Id }
import ./commands { add, add_four_batches, found, line, ok, refusal, with_index }

test "an option's number may be huge, but not 0" with scenarios {
  with_index(() => {
    add_four_batches()
    huge = Int.max_value()
    expect ok("merge --steps {huge} --step-bytes {huge}") == "merged 1, 2, 3, 4 into 5\n"
    expect ok("search delta -n {huge} --context {Size.largest()}").lines().size == 2
    expect refusal("ix merge {each("--steps", "--step-bytes")} 0").contains("at least 1")
  })
}

test "mistakes are explained" with scenarios {
  with_index(() => {
    expect refusal("typo add -") == "typo isn't an index. To make one, use `create`"
    expect refusal("ix add tuesday") == "tuesday: no such file or folder"
    expect refusal("ix search ...") == "the phrase has no words in it"
    expect run_command("--help").stdout.contains("usage")
  })
}

fn add_filings() {
  expect add([
    ("US1", "a 5 µm gap"),
    ("US2", "a 5 m gap"),
    ("US3", "Wärmetauscher"),
    ("US4", "Ein W\u{fffd}rmetauscher"),
    ("US5", "Der Wärmetauscher"),
  ]) == "5 new, 0 amended\n"
}

// Returns an argument with these bytes, quoted for `run_command`.
fn argument(typed: [u8]) -> Text { "'{system.decode_file_name(typed)}'" }

test "a phrase in Latin-1 is refused" with scenarios {
  with_index(() => {
    add_filings()
    phrase = each(concat(["5 ", [0xb5], "m gap"]), concat(["W", [0xe4], "rmetauscher"]))
    expect refusal("ix search {argument(phrase)}") == "the phrase isn't UTF-8"
  })
}

test "a valid phrase is searched, even with U+FFFD in it" with scenarios {
  with_index(() => {
    add_filings()
    expect ok("search '5 µm gap'") == "US1\t2\ta «5 µm gap»\n"
    expect ok("search W\u{fffd}rmetauscher") == "US4\t4\tEin «W\u{fffd}rmetauscher»\n"
  })
}

// The runtime hands over each bad byte as a private-use character, which can also be typed.
type Piece = byte(u8) | character(Char) | stand_in(u8)

fn Piece.typed(self) -> List<u8> {
  match self {
    :byte(byte) => [byte | 0x80]
    :character(c) => if c > '\u{9f}' { copy "{c}".bytes } else { copy "x".bytes }
    :stand_in(byte) => system.decode_file_name([byte | 0x80]).into_bytes()
  }
}

test "a phrase or an id is taken just as it was typed, or refused if that isn't UTF-8" (
  pieces: List<Piece>,
) with scenarios {
  with_index(() => {
    typed = concat(["gear ", pieces.flat_map(piece => piece.typed())])
    given = argument(typed)
    text = typed.utf8() else system.decode_file_name(typed)

    // Two stray bytes can make a control character, which a phrase may have, but no id does.
    id = Id.of(text) else "US2"
    _ = ok("add -", line(id, text, "2002-01-01") + line("US1", "cog", "2001-01-01"))
    if typed.utf8() is none {
      expect refusal("ix search {given}") == "the phrase isn't UTF-8"
      for command in ["show", "search gear --prior-to", "withdraw"] {
        expect refusal("ix {command} {given}") == "an id isn't UTF-8"
      }

      expect found("gear") == "{id}\t1\n"
      return
    }

    expect ok("search --count {given}") == "{id}\t1\n"
    if id == text {
      expect ok("show {given}") == text
      expect ok("search cog --count --prior-to {given}") == "US1\t2001-01-01\t1\n"
      expect ok("withdraw {given}") == "" and found("gear") == ""
    }
  })
}
