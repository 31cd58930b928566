// Files that are damaged or missing, and what `check` makes of them.
import file_details
import server/scenarios { CommandResult, main_host, remove_file, write_file }
import ../page_file
import ../store { table_names }
import ./helpers {
  Rival, add_ada, attempt, expect_refusal, files_in, listed, load_text, ok, table_file, wide_lines,
  with_empty_table, with_job_under_way, with_sample,
}

// A place in a file, as a number of pages and then of bytes. It wraps around at the file's end.
data Spot { pages: u8, bytes: i8 }

type Mishap = cut(Spot) | flip(Spot) | lose_page(Spot) | lengthen(u8) | restore_older
type TableFile = journal | lines | index
type Mishaps = List<(TableFile, Mishap)> where 1 <= it.size <= 3

fn Spot.within(self, size: Size) -> Size {
  (Int(@pages) * page_file.page_size + @bytes).floor_mod(size)
}

fn Mishap.befall(self, edit contents: List<u8>, older: [u8]) {
  size = contents.size
  if size == 0 { return }
  match self {
    :cut(spot) => contents.truncate(spot.within(size))
    :flip(spot) => contents[spot.within(size)] ^= 1
    :lose_page(spot) =>
      contents.remove_range(spot.within(size), min(spot.within(size) + page_file.page_size, size))
    :lengthen(count) => contents.grow_by(count, 0)
    :restore_older => contents = older
  }
}

test "a damaged page is reported, and no job goes past it" with scenarios {
  with_empty_table(() => {
    load_text(wide_lines(27))
    _ = ok("start --add 1")
    expect ok("check") == "ok: 27 lines\n"

    var pages = table_file("lines.pages")
    pages[page_file.page_size + 100] ^= 1
    write_file("db/lines.pages", pages)
    stderr = "rerate: the table is damaged: page 1 of lines.pages fails its checksum\n"
    for command in ["check", "total", "show 10", "run"] {
      expect attempt(command) == CommandResult { exit_code: 3, stderr }
    }
  })
}

test "a table that has lost its journal is damaged, and not absent" with scenarios {
  with_sample(() => {
    remove_file("db/journal")
    stderr = "rerate: the table is damaged: the journal is missing\n"
    expect attempt("check") == CommandResult { exit_code: 3, stderr }
  })
}

test "a file that's missing, empty or cut short is reported, and can be put back" with scenarios {
  with_sample(() => {
    listing = ok("list")
    name = each(table_names)
    whole = table_file(name)
    if each(none, some(0), some(whole.size / 2)) is some(size) {
      write_file("db/{name}", whole[..size])
    } else {
      remove_file("db/{name}")
    }

    commands: List<Text> = ["check", "list", "show 1", "start --add 1", "run", "cancel", add_ada]
    for command in commands {
      outcome = attempt(command)
      expect outcome.exit_code == 3 and outcome.stdout == ""
    }

    expect_refusal("init", "db already has a table")
    write_file("db/{name}", whole)
    expect ok("list") == listing
  })
}

test "check finds a page file that was cut short just after an add" with scenarios {
  with_sample(() => {
    for command in ["start --scale 0.9", add_ada] { _ = ok(command) }
    name = each("lines.pages", "index.pages")
    whole = table_file(name)
    write_file("db/{name}", whole[..each(whole.size - 100, 0)])
    stderr = "rerate: the table is damaged: page 0 of {name} is cut off\n"
    for command in ["check", "run", "cancel"] {
      expect attempt(command) == CommandResult { exit_code: 3, stderr }
    }

    // The journal has that page, so the lines can still be rescued.
    expect listed(4) == "9.01 0.05 -2.25 90.00 12.50"
  })
}

test "check refuses a small table with no job whose page file was emptied" with scenarios {
  with_sample(() => {
    expect ok(add_ada) == "added line 5\n" and ok("check") == "ok: 5 lines\n"
    write_file("db/lines.pages", "")
    stderr = "rerate: the table is damaged: page 0 of lines.pages is cut off\n"
    expect attempt("check") == CommandResult { exit_code: 3, stderr }
  })
}

test "whatever has befallen a table that check passes, no command refuses it as damaged" (
  latest: Rival,
  mishaps: Mishaps,
  next: Rival,
) with scenarios {
  set_time_limit(120s)
  with_job_under_way(_ => {
    older = files_in("db")
    expect attempt(latest.command).exit_code == 0
    for (file, mishap) in mishaps {
      name = table_names[Int(file)]
      var contents = table_file(name)
      mishap.befall(edit contents, older[Int(file)])
      write_file("db/{name}", contents)
    }

    before = files_in("db")
    checked = attempt("check")
    expect files_in("db") == before
    if checked.exit_code != 0 {
      expect checked.exit_code == 3 and checked.stderr.starts_with("rerate: the table is damaged: ")
      return
    }

    for command in [next.command, "run", "list", "check"] {
      expect attempt(command).stderr is "" | "rerate: there's no line 19\n"
    }
  })
}

test "a backup that can't be written can still be checked" with scenarios {
  with_sample(() => {
    main_host().run_function(() => {
      for name in table_names { file_details.chmod("db/{name}", 0o444) }
      file_details.chmod("db", 0o555)
    })

    expect ok("check") == "ok: 4 lines\n" and attempt("{add_ada}").exit_code == 3
  })
}
