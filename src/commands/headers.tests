// Mistakes in the header of a load or a card.
import server/scenarios { CommandResult, write_file }
import ./helpers { FileUser, attempt, expect_refusal, with_empty_table }

test "a load counts the blank lines before its header" with scenarios {
  with_empty_table(() => {
    stderr = "rerate: line 3 of the input: unknown column \"bad\"\n"
    expect attempt("load -", input: "\n\npayee,bad\n") == CommandResult { exit_code: 1, stderr }
    write_file("short.csv", "\r\npayee,territory,amount\r\nAda,US,1.00\r\n")
    expect_refusal("load short.csv", "line 2 of the input: there's no column named period")
  })
}

// Each of these is a mistake in a load's header and in a card's.
table BadHeader | bytes: List<u8> {
  unknown       | concat(["payee,bad"])
  incomplete    | concat(["payee,territory"])
  unnamed       | concat(["payee,"])
  repeated      | concat(["payee,payee"])
  on_two_lines  | concat(["\"pay\nee\""])
  stray_quote   | concat(["pay\"ee"])
  unclosed      | concat(["\"payee"])
  not_utf8      | concat(["pay", [u8(0xe9)]])
}

test "any mistake in a header is reported at the header's line" (are_crlf: List<Bool>)
    with scenarios {
  with_empty_table(() => {
    blank_lines = are_crlf.map(is_crlf => if is_crlf { "\r\n" } else { "\n" }).join("")
    for user in FileUser.all {
      for header in BadHeader.all {
        text = concat([blank_lines, header.bytes, "\n"])
        outcome = attempt("{user.command} -", input: text)
        expect outcome.exit_code == 1
        expect outcome.stderr.starts_with("rerate: line {are_crlf.size + 1} of the input: ")
      }
    }
  })
}
