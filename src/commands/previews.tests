// Previews of a rule or a card.
import server/scenarios { CommandResult }
import ./helpers {
  add_ada, attempt, expect_refusal, files_in, largest_amount, ok, sample_card, with_empty_table,
  with_sample_card,
}

const preview_columns = "lines,before,after,change\n"

test "a preview shows who gains and loses, and touches no file" with scenarios {
  with_sample_card(() => {
    files = files_in("db")
    expect ok("preview --card card.csv") == "{preview_columns}6,31.84,30.87,-0.97\n"
    expect ok("preview --card card.csv --by row") == """
      row,lines,before,after,change
      1,2,10.06,11.07,1.01
      2,1,0.95,1.05,0.10
      3,2,17.50,15.75,-1.75
      4,0,0.00,0.00,0.00
      5,1,3.33,3.00,-0.33

      """
    expect ok("preview --card card.csv --by territory")
      == "territory,{preview_columns}DE,2,3.38,3.06,-0.32\nUS,4,28.46,27.81,-0.65\n"
    expect ok("preview --card card.csv --by period --payee Bo")
      == "period,{preview_columns}2026-11,2,-1.55,-1.20,0.35\n2026-12,1,20.00,18.00,-2.00\n"
    expect ok("preview --add 1 --by row") == "row,{preview_columns}1,7,38.84,45.84,7.00\n"
    expect files_in("db") == files
    expect attempt("total --by row").exit_code == 2
  })
}

test "a preview of no lines succeeds, and one of too large an amount doesn't" with scenarios {
  with_sample_card(() => {
    nothing = "preview --payee Nobody --add 1"
    expect ok(nothing) == "{preview_columns}0,0.00,0.00,0.00\n"
    expect ok("{nothing} --by payee") == "payee,{preview_columns}"
    expect ok("{nothing} --by row") == "row,{preview_columns}1,0,0.00,0.00,0.00\n"
    expect_refusal("preview --add 92233720368547740", "the new amount of line 5 would be too large")
  })
}

test "a preview quotes a name, and its change can be larger than any amount" with scenarios {
  with_empty_table(() => {
    most = largest_amount
    _ = ok(add_ada.replace("12.50", "-{most}").replace("Ada", "'Bo, Jr'"))
    expect ok("preview --set {most} --by payee")
      == "payee,{preview_columns}\"Bo, Jr\",1,-{most},{most},184467440737095516.14\n"
  })
}

test "a piped card is narrowed by a filter, and a preview builds on it" with scenarios {
  with_sample_card(() => {
    stdout = """
      job 1: rate card of 5 rows where period <= 2026-11
      it takes 5 lines from 11.84 to 12.87
      1 of 5 rows took no line

      """
    expect attempt("start --card - --to 2026-11", input: sample_card)
      == CommandResult { exit_code: 0, stdout }
    expect ok("preview --territory US --scale 0.5 --by payee")
      == "payee,{preview_columns}Ada,1,11.01,5.51,-5.50\nBo,3,18.80,9.40,-9.40\n"
    expect ok("preview --min 11 --max 12 --set 0") == "{preview_columns}1,11.01,0.00,-11.01\n"
    expect ok("run") == "finished: 5 lines rewritten, 1 old amount saved\n"
    expect ok("list") == """
      id,payee,territory,period,amount,note
      1,Ada,US,2026-10,11.01,
      2,Ada,DE,2026-11,0.06,
      3,Bo,US,2026-11,-2.25,refund
      4,Bo,US,2026-11,1.05,
      5,Bo,US,2026-12,20.00,
      6,Cy,DE,2026-11,3.00,
      7,Cy,JP,2026-11,7.00,

      """
  })
}
