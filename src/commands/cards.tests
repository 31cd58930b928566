// Jobs that follow a rate card.
import server/scenarios { power_loss, remove_file, write_file }
import ./helpers {
  attempt, expect_all_or_nothing, expect_refusal, listed, load_text, ok, with_empty_table,
  with_job_under_way, with_sample_card,
}

table BadCard | text: Str                      | line: Int        | reason: Str {
  empty       | ""                             | 1                | "there's no header"
  no_rows     | "payee,add\n\n"                | 1                | "the card has no rows"
  unknown     | "\nperiod,add\n2026-11,1\n"    | 2                | "unknown column \"period\""
  repeated    | "add,add\n1,\n"                | 1                | "two columns have the same name"
  two_changes | "territory,add,scale\nUS,,0.9\nDE,0.10,1.1\n" | 3 | "fill exactly one"
  no_change   | "payee,add\n\"A\nB\",1\n\n,\n" | 5                | "fill exactly one"
  bad_month   | "to,add\n2026-13,1\n"          | 2                | "to must be a month"
  bad_amount  | "min,add\n0.001,1\n"           | 2                | "min must be an amount"
  zero_factor | "scale\n1\n0"                  | 3                | "scale must be more than 0"
  long_factor | "scale\n1.0000000001\n"        | 2                | "scale must be more than 0"
  short_row   | "payee,add\n,1\nAda\n"         | 3                | ""
}

test "a card appears at once, and its file no longer matters" with scenarios {
  with_sample_card(() => {
    started = "job 1: rate card of 5 rows\nit takes 6 lines from 31.84 to 30.87\n"
    expect ok("start --card card.csv") == "{started}1 of 5 rows took no line\n"
    if each(false, true) { remove_file("card.csv") } else { write_file("card.csv", "set\n0\n") }

    rerated = "11.01 0.06 -2.25 1.05 18.00 3.00 7.00"
    expect listed(4) == rerated
    expect ok("status")
      == "{started}applying: 0 of 1 page, 0 lines rewritten, 0 old amounts saved\n"
    expect ok("run") == "finished: 6 lines rewritten, 1 old amount saved\n"
    expect listed(4) == rerated and ok("status").starts_with(started)
  })
}

test "a card is read as a load is, and each column means what its option does" with scenarios {
  with_sample_card(() => {
    _ = ok("amend 4 --payee 'Bo, Jr'")
    write_file("card.csv", "\u{feff}\r\nset,payee\r\n\r\n1e1,\"Bo, Jr\"")
    expect ok("start --card card.csv --territory US")
      == "job 1: rate card of 1 row where territory is US\nit takes 1 line from 0.95 to 10.00\n"
    _ = ok("cancel")

    (name, value) = each(
      ("payee", "Cy"),
      ("territory", "DE"),
      ("from", "2026-11"),
      ("to", "2026-11"),
      ("min", "0.95"),
      ("max", "0.95"),
    )
    (how, much) = each(("add", "-1"), ("scale", "1.0500000000"), ("set", "0"))
    _ = ok("start --{name} {value} --{how} {much}")
    by_options = ok("list")
    _ = ok("cancel")
    write_file("card.csv", "{how},{name}\n{much},{value}\n")
    _ = ok("start --card card.csv")
    expect ok("list") == by_options
  })
}

test "a line takes its first row, whether that names its payee, its territory, both or neither"
    with scenarios {
  with_empty_table(() => {
    load_text(
      "\n\n" + """
        payee,territory,period,amount
        Ada,US,2026-10,10.00
        Ada,US,2026-11,20.00
        Ada,DE,2026-10,30.00
        Ada,DE,2026-11,40.00
        Ada,JP,2026-10,50.00
        Bo,US,2026-10,60.00

        """
    )
    write_file(
      "card.csv",
      """
        payee,territory,from,to,scale
        Ada,US,2026-10,2026-10,0.9
        ,DE,2026-11,2026-11,2
        Ada,,2026-11,,0.5
        Ada,US,2026-11,2026-11,3
        Ada,DE,,,1.1
        ,,,2026-10,1.01
        Bo,US,2026-10,2026-10,4

        """,
    )
    expect ok("preview --card card.csv --by row") == """
      row,lines,before,after,change
      1,1,10.00,9.00,-1.00
      2,1,40.00,80.00,40.00
      3,1,20.00,10.00,-10.00
      4,0,0.00,0.00,0.00
      5,1,30.00,33.00,3.00
      6,2,110.00,111.10,1.10
      7,0,0.00,0.00,0.00

      """
  })
}

test "a card with a mistake in it is refused, with the mistake's line" with scenarios {
  with_sample_card(() => {
    command = each("start", "preview")
    for bad in BadCard.all {
      outcome = attempt("{command} --card -", input: bad.text)
      expect outcome.exit_code == 1 and outcome.stdout == ""
      expect outcome.stderr.starts_with("rerate: line {bad.line} of the input: {bad.reason}")
    }

    for extra in ["--add 1", "--scale 2", "--set 1", "--card card.csv"] {
      expect attempt("{command} --card card.csv {extra}").exit_code == 2
    }

    expect ok("status") == "no job has been started\n"
  })
}

test "a card that can't be carried out doesn't start" with scenarios {
  with_sample_card(() => {
    expect_refusal("start --card card.csv --territory JP", "no line qualifies")
    write_file("card.csv", "min,add\n20,1\n,92233720368547750\n")
    expect_refusal("start --card card.csv", "the new amount of line 1 would be too large")

    // Line 5 would be too large by the second row, but the first takes it.
    _ = ok("start --card card.csv --payee Bo")
    expect_refusal("start --card card.csv", "job 1 isn't over, so run it to its end first")
  })
}

test "a cancel restores lines that were amended to meet other rows of the card" with scenarios {
  with_sample_card(() => {
    original = listed(4)
    _ = ok("start --card card.csv")
    rerated = listed(4)
    for edits in [
      "1 --payee Cy --territory JP",
      "3 --payee Ada",
      "4 --territory DE --period 2027-01",
      "6 --territory US",
      "7 --payee Ada",
    ] {
      _ = ok("amend {edits}")
    }

    expect listed(4) == rerated
    _ = ok("cancel")
    expect listed(4) == original
    expect ok("run") == "canceled: 4 lines rewritten, 4 restored\n"
    expect listed(4) == original and ok("check") == "ok: 7 lines\n"
  })
}

test "whatever fails, a card starts whole or not at all" with scenarios {
  with_sample_card(() => {
    expect_all_or_nothing("start --card card.csv", reads: ["list", "status"])
  })
}

test "whatever fails while a card runs or is canceled, each line is changed once" with scenarios {
  set_time_limit(120s)
  with_job_under_way(pricing: "--card card.csv", original => {
    var expected = ok("list")
    if each(false, true) {
      _ = ok("run --steps 1 --pages 1")
      _ = ok("cancel")
      expected = original
    }

    _ = simulate(() => attempt("run --pages 1"))
    expect ok("list") == expected
    _ = ok("run")
    power_loss()
    expect ok("list") == expected and ok("check") == "ok: 20 lines\n"
  })
}
