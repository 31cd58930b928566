// Making a table, and adding, amending, removing, listing and totaling its lines.
import server/scenarios
import ../line_csv
import ../main { with_no_table }
import ./helpers {
  add_ada, expect_all_or_nothing, expect_refusal, largest_amount, listed, load_text, ok, wide_lines,
  with_empty_table, with_sample,
}

test "a line that's added can be shown" with scenarios {
  with_empty_table(() => {
    expect ok(add_ada) == "added line 1\n"
    expect ok("add --payee 'Bo, Jr' --territory DE --period 2026-01 --amount -3 --note réfund")
      == "added line 2\n"
    expect ok("show 1") == "{line_csv.header}1,Ada,US,2026-11,12.50,\n"
    expect ok("show 2") == "{line_csv.header}2,\"Bo, Jr\",DE,2026-01,-3.00,réfund\n"
  })
}

test "lines can be amended and removed" with scenarios {
  with_sample(() => {
    _ = ok("amend 3 --amount 7 --note ''")
    _ = ok("amend 1 --payee Di --territory JP --period 2027-01")
    _ = ok("remove 4")
    expect ok("list")
      == "{line_csv.header}1,Di,JP,2027-01,10.01,\n2,Ada,DE,2026-11,0.05,\n3,Bo,US,2026-11,7.00,\n"

    for command in ["show 4", "amend 4 --note x", "remove 4"] {
      expect_refusal(command, "there's no line 4")
    }

    expect_refusal(
      "amend 1 --note {"x".repeat(8000)}",
      "a line can have at most 8000 bytes of text",
    )
    expect ok(add_ada) == "added line 5\n"
  })
}

test "a listing can be filtered" with scenarios {
  with_sample(() => {
    expect listed(0) == "1 2 3 4"
    expect listed(0, "--payee Ada") == "1 2"
    expect listed(0, "--territory US --from 2026-11") == "3 4"
    expect listed(0, "--to 2026-11 --min 0") == "1 2"
    expect listed(0, "--max -2.50") == "3"
  })
}

test "totals can be filtered and grouped" with scenarios {
  with_sample(() => {
    expect ok("total") == "lines,amount\n4,107.56\n"
    expect ok("total --payee Nobody") == "lines,amount\n0,0.00\n"
    expect ok("total --by territory") == "territory,lines,amount\nDE,1,0.05\nUS,3,107.51\n"
    expect ok("total --by payee --to 2026-11") == "payee,lines,amount\nAda,2,10.06\nBo,1,-2.50\n"
    expect ok("total --by period --min 1")
      == "period,lines,amount\n2026-10,1,10.01\n2026-12,1,100.00\n"
  })
}

test "a total can be larger than any amount" with scenarios {
  with_empty_table(() => {
    for _ in 0..2 { _ = ok(add_ada.replace("12.50", largest_amount)) }
    expect ok("total") == "lines,amount\n2,184467440737095516.14\n"
  })
}

test "whatever fails, a table is created whole or not at all" with scenarios {
  with_no_table(() => expect_all_or_nothing("init", reads: ["show 1"]))
}

test "whatever fails, a line is added whole or not at all" with scenarios {
  with_empty_table(() => {
    for _ in 0..2 { _ = ok(add_ada) }
    expect_all_or_nothing("{add_ada}", reads: ["show 2", "show 3", "show 4", "check"])
  })
}

test "whatever fails, a line that moves is in exactly one place" with scenarios {
  with_empty_table(() => {
    load_text(wide_lines(12))
    expect_all_or_nothing("amend 1 --note {"y".repeat(3000)}", reads: ["list", "total"])
  })
}
