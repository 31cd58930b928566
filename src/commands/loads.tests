// Loading lines from CSV.
import server/scenarios { write_file }
import ../line_csv
import ./helpers {
  add_ada, attempt, expect_all_or_nothing, expect_refusal, load_text, ok, sample, wide_lines,
  with_empty_table, with_sample,
}

test "CSV keeps its quotes and line breaks, and a listing loads again" with scenarios {
  with_empty_table(() => {
    load_text(
      "\u{feff}note,amount,period,territory,payee\r\n\"a\r\n\"\"b\"\"\",1,2026-01,US,\"Bo, Jr\""
    )
    row = ",\"Bo, Jr\",US,2026-01,1.00,\"a\r\n\"\"b\"\"\"\n"
    expect attempt("load -", input: ok("list")).stdout == "loaded 1 line\n"
    expect ok("list") == "{line_csv.header}1{row}2{row}"
  })
}

table BadCsv     | text: Str               | message: Str {
  empty          | ""                      | "line 1 of the input: there's no header"
  missing_column | "payee,period,amount\n" | "line 1 of the input: there's no column named territory"
  unknown_column | "payee,notes\n"         | "line 1 of the input: unknown column \"notes\""
}

test "a file with a mistake in it loads nothing" with scenarios {
  with_empty_table(() => {
    for bad in BadCsv.all {
      write_file("in.csv", bad.text)
      expect_refusal("load in.csv", bad.message)
    }

    long = "A,US,2026-01,1,{"x".repeat(8000)}"
    endless = "x".repeat(1 << 21)
    for row in [
      "A,US,2026-13,1,",
      "A,US,2026-01,0.001,",
      "A,US",
      "A,US,2026-01,1,\"open",
      long[..],
      endless[..],
    ] {
      write_file("in.csv", "{sample}{row}\n")
      outcome = attempt("load in.csv")
      expect outcome.exit_code == 1 and outcome.stderr.starts_with("rerate: line 6 of the input: ")
    }

    expect ok("list") == line_csv.header
  })
}

test "whatever fails, a file is loaded whole or not at all" with scenarios {
  with_sample(() => {
    _ = ok(add_ada)
    write_file("in.csv", wide_lines(12))
    expect_all_or_nothing("load in.csv", reads: ["list", "check"])
  })
}

test "a load that fails has changed nothing, unless it says that it may have" with scenarios {
  with_sample(() => {
    before = ok("total")
    outcome = simulate(only: [:error], () => attempt("load in.csv"))
    if outcome.exit_code == 0 {
      expect ok("total") == "lines,amount\n8,215.12\n"
    } else if not outcome.stderr.contains("may have been saved") {
      expect ok("total") == before
    }
  })
}
