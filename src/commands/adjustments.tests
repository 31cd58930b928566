// Adjusting one line with `amend --add`.
import tasks
import server/scenarios
import ../line_csv
import ./helpers {
  Rival, add_ada, attempt, expect_all_or_nothing, expect_as_if_in_turn, expect_refusal,
  largest_amount, listed, load_text, ok, state_reads, with_empty_table, with_job_under_way,
  with_sample, with_sample_card,
}

// It also makes its line move.
const adjust_pending: Text = "amend 11 --add 1.50 --note {"z".repeat(3000)}"

test "a line can be adjusted, along with its other fields, and twice adds twice" with scenarios {
  with_empty_table(() => {
    load_text("""
      payee,territory,period,amount,note
      Ada,US,2026-10,10.01,
      Bo,US,2026-11,9.50,
      Cy,DE,2026-11,3.33,

      """)
    expect ok("amend 1 --add 1.50") == "line 1 goes from 10.01 to 11.51\n"
    expect ok("amend 1 --add 1.50") == "line 1 goes from 11.51 to 13.01\n"
    expect ok("amend 2 --add -12 --territory JP --note overpaid")
      == "line 2 goes from 9.50 to -2.50\n"
    both = attempt("amend 3 --add 1.00 --amount 5.00")
    expect both.exit_code == 2 and both.stdout == ""
    expect_refusal(
      "amend 3 --add 92233720368547758.00 --note typo",
      "the new amount of line 3 would be too large",
    )
    expect ok("list") == """
      id,payee,territory,period,amount,note
      1,Ada,US,2026-10,13.01,
      2,Bo,JP,2026-11,-2.50,overpaid
      3,Cy,DE,2026-11,3.33,

      """

    expect ok("amend 3 --add 0 --payee Di --period 2027-01") == "line 3 goes from 3.33 to 3.33\n"
    expect ok("show 3") == "{line_csv.header}3,Di,DE,2027-01,3.33,\n"
    expect ok("amend 3 --amount 1") == "" and ok("amend 3 --note x") == ""
  })
}

test "a refused adjustment changes nothing, not even a job's progress" with scenarios {
  with_sample(() => {
    _ = ok("remove 2")
    if each(false, true) { _ = ok("start --scale 0.5") }
    before = (ok("list"), ok("status"))

    for id in [2, 5] { expect_refusal("amend {id} --add 1", "there's no line {id}") }
    expect_refusal(
      "amend 1 --add 1 --note {"x".repeat(8000)}",
      "a line can have at most 8000 bytes of text",
    )
    fields = "--payee Di --territory JP --period 2027-01 --note typo"
    for (id, extra) in [(1, "{largest_amount}"), (3, "-{largest_amount}")] {
      expect_refusal(
        "amend {id} --add {extra} {fields}",
        "the new amount of line {id} would be too large",
      )
    }

    for wrong in ["0.001", "1.500", "lots", "92233720368547758.08", "0 --amount 0"] {
      expect attempt("amend 1 {fields} --add {wrong}").exit_code == 2
    }

    expect (ok("list"), ok("status")) == before
  })
}

test "an adjustment adds to what readers see, and outlasts a job or its cancel" with scenarios {
  with_job_under_way(_ => {
    // The job has rewritten line 1, and has yet to reach line 19.
    expect ok("amend 1 --add 1.50") == "line 1 goes from 0.51 to 2.01\n"
    expect ok("amend 19 --add -12 --territory JP") == "line 19 goes from 9.51 to -2.49\n"
    expect ok("amend 19 --add 0") == "line 19 goes from -2.49 to -2.49\n"

    if each(false, true) {
      _ = ok("cancel")
      expect ok("amend 2 --add 1") == "line 2 goes from 2.01 to 3.01\n"
      expect ok("run") == "canceled: 10 lines rewritten, 10 restored\n"
      expect listed(4).starts_with("2.51 3.01 3.01 ") and listed(4).ends_with(" 18.01 7.01 20.01")
      expect ok("total") == "lines,amount\n20,200.70\n"
    } else {
      expect ok("run") == "finished: 20 lines rewritten, 20 old amounts saved\n"
      expect ok("amend 2 --add 1") == "line 2 goes from 1.01 to 2.01\n"
      expect listed(4).starts_with("2.01 2.01 1.51 ") and listed(4).ends_with(" 9.01 -2.49 10.01")
      expect ok("total") == "lines,amount\n20,95.70\n"
    }

    expect ok("check") == "ok: 20 lines\n"
  })
}

test "a cancel keeps an adjustment to a typed amount, or under any row of a card" with scenarios {
  with_sample_card(() => {
    _ = ok("start --card card.csv")
    _ = ok("amend 2 --amount 5")
    _ = ok(add_ada)
    for id in 1..=8 { _ = ok("amend {id} --add 1 --payee Ada") }
    _ = ok("amend 5 --amount 6")
    expect listed(4) == "12.01 6.00 -1.25 2.05 6.00 4.00 8.00 13.50"
    _ = ok("cancel")
    expect listed(4) == "11.01 6.00 -1.50 1.95 6.00 4.33 8.00 13.50"
  })
}

test "the count of old amounts saved follows an adjustment" with scenarios {
  with_sample(() => {
    _ = ok("start --payee Cy --scale 0.5")
    for (extra, saved) in [("1", "1 old amount"), ("1", "1 old amount"), ("-2", "0 old amounts")] {
      _ = ok("amend 4 --add {extra}")
      expect ok("status").ends_with("1 line rewritten, {saved} saved\n")
    }
  })
}

test "the count of old amounts saved includes lines that were removed or retyped" with scenarios {
  with_sample(() => {
    for command in ["start --payee Ada --set 1", "remove 1", "amend 2 --amount 5"] {
      _ = ok(command)
    }

    expect ok("run") == "finished: 2 lines rewritten, 2 old amounts saved\n"
  })
}

test "a job that's adjusted, totaled and canceled gives these answers" with scenarios {
  with_empty_table(() => {
    load_text("""
      payee,territory,period,amount,note
      Ada,US,2026-10,10.00,
      "Bo, Jr",US,2026-11,0.05,
      Ada,DE,2026-11,3.33,
      "Bo, Jr",US,2026-12,-2.51,refund

      """)
    started = "job 1: scale by 0.5 where territory is US\nit takes 3 lines from 7.54 to 3.77\n"
    expect ok("start --territory US --scale 0.5") == started
    expect ok("amend 1 --add 1.50") == "line 1 goes from 5.00 to 6.50\n"
    expect ok("status") == "{started}applying: 0 of 1 page, 1 line rewritten, 1 old amount saved\n"
    expect ok("total --by payee") == "payee,lines,amount\nAda,2,9.83\n\"Bo, Jr\",2,-1.23\n"
    expect ok("cancel") == "canceling: 0 of 1 page, 1 line rewritten, 0 restored\n"
    expect ok("list") == """
      id,payee,territory,period,amount,note
      1,Ada,US,2026-10,11.50,
      2,"Bo, Jr",US,2026-11,0.05,
      3,Ada,DE,2026-11,3.33,
      4,"Bo, Jr",US,2026-12,-2.51,refund

      """
  })
}

test "an adjustment is refused if a cancel couldn't keep it" with scenarios {
  with_sample(() => {
    _ = ok("amend 1 --amount {largest_amount}")
    _ = ok("start --set 0")
    expect_refusal("amend 1 --add 0.01", "the new amount of line 1 would be too large")
    _ = ok("run")
    expect ok("amend 1 --add 0.01") == "line 1 goes from 0.00 to 0.01\n"
  })
}

test "whatever fails, an adjustment happens whole or not at all" with scenarios {
  with_job_under_way(_ => expect_all_or_nothing(adjust_pending, reads: state_reads))
}

test "an adjustment that fails has added nothing, unless it says that it may have" with scenarios {
  with_sample(() => {
    outcome = simulate(only: [:error], () => attempt("amend 1 --add 1.50"))
    if outcome.exit_code == 0 {
      expect listed(4) == "11.51 0.05 -2.50 100.00"
    } else if not outcome.stderr.contains("may have been saved") {
      expect listed(4) == "10.01 0.05 -2.50 100.00"
    }
  })
}

test "an adjustment and a rival act as if one ran after the other" with scenarios {
  set_time_limit(120s)
  rival = each("amend 11 --add -12", "amend 11 --amount 3", "cancel", Rival.step.command)
  with_job_under_way(_ => expect_as_if_in_turn(adjust_pending, rival, reads: state_reads))
}

test "adjustments to one line at the same time each count once, even beside a cancel"
    with scenarios {
  with_job_under_way(_ => {
    is_canceled = each(false, true)
    commands: List<Text> = [
      "amend 19 --add 100",
      "amend 19 --add 200",
      "amend 19 --add 400",
      if is_canceled { "cancel" } else { "run --pages 1" },
    ]
    _ = simulate(only: [], () => tasks.map_index(4, at => ok(commands[at])))
    expect listed(4, "--min 100") == if is_canceled { "719.01" } else { "709.51" }
    expect ok("check") == "ok: 20 lines\n"
  })
}
