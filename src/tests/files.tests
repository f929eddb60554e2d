// Reading the input files, and saving the results.
import server/scenarios {
  CommandResult, check_all_or_nothing, check_concurrent, read_file, run_command, write_file,
}
import /src/main { arrivals, departure, departure_completed, printed, saved, stopped, with_tool }
import ./samples { filed, outgoing, w_line }

fn cut_short(file: Str, line: Int) -> CommandResult {
  stopped(
    2,
    "{file}:{line}: the file may be cut short, since this line doesn't end in LF or CR LF. "
      + "If it's whole, add a line ending",
  )
}

test "a file from Windows reads the same" with scenarios {
  with_tool(() => {
    write_file("out", "\u{feff}" + departure.replace("\n", "\r\n"))
    expect run_command("in out --out jan").exit_code == 0
    expect read_file("jan/completed.txt") == departure_completed
  })
}

test "bad input stops the run, and nothing is written" with scenarios {
  with_tool(() => {
    write_file("bad", departure.replace("12.5", "12,5"))
    expect run_command("in bad --out jan") == stopped(
      2,
      "bad:3: the quantity (columns 28-42) must be from 0.001 to 99999999999.999, to three decimals",
    )
    expect run_command("in in --out jan") == stopped(2, "declaration IN-1 is given twice")
    expect run_command("in x --out jan") == stopped(2, "x: no such file or folder")
    write_file("empty", "")
    expect run_command("empty --out jan") == stopped(2, "the files hold no declarations")
    expect run_command("--out jan").exit_code == 2
    expect read_file("jan/completed.txt") is none
  })
}

test "recipes are read from their own file" with scenarios {
  with_tool(() => {
    write_file("packs", "pack TEA CTN = 20 BOX\n")
    write_file("cartons", outgoing("OUT-2", "2027-01-07", ["1 TEA IN 1 CTN"]))
    expect run_command("in cartons --recipes packs --out jan").stdout == "1 completed, 0 refused\n"
    write_file("packs", "pack TEA CTN = 1 CTN\n")
    expect run_command("in -r packs --out feb") == stopped(2, "packs:1: CTN of TEA holds itself")
    write_file("packs", "# recipes\rpack TEA CTN = 24 BOX\r")
    expect run_command("in -r packs -o feb") == cut_short("packs", 1)
    write_file("packs", "# recipes\rpack TEA CTN = 24 BOX\r\n")
    expect run_command("in -r packs -o feb") == stopped(2, "packs:1: lines must end in LF or CR LF")
  })
}

test "a second recipes file or folder doesn't quietly replace the first" with scenarios {
  with_tool(() => {
    write_file("packs", "pack TEA CTN = 20 BOX\n")
    write_file("kits", "kit GIFT SET = 2 BOX TEA IN\n")
    write_file("cartons", outgoing("OUT-2", "2027-01-07", ["1 TEA IN 1 CTN"]))
    expect run_command("in cartons -r packs --recipes kits -o jan")
      == stopped(2, "--recipes was given twice (see --help)")
    expect run_command("in -o feb --out jan") == stopped(2, "--out was given twice (see --help)")
    expect read_file("jan/completed.txt") is none
  })
}

test "a recipe file that's cut short doesn't lose a kit's last component" with scenarios {
  with_tool(() => {
    write_file("gifts", outgoing("O1", "2027-01-05", ["1 GIFT AE 2 SET"]))
    write_file("cut", "pack TEA CTN = 24 BOX\nkit GIFT SET = 2 BOX TEA IN")
    expect run_command("in gifts -r cut -o jan") == cut_short("cut", 2)
    expect read_file("jan/completed.txt") is none

    write_file("whole", "pack TEA CTN = 24 BOX\r\nkit GIFT SET = 2 BOX TEA IN + 1 PCS MUG CN\r\n")
    expect run_command("in gifts -r whole -o jan") == printed(0, "1 completed, 0 refused")
    expect saved("jan", "completed").contains(w_line("1 MUG CN 2 PCS 10.00 IN-1 2"))
    expect run_command("in jan/completed.txt jan/refused.txt -r whole -o feb")
      == printed(0, "0 completed, 0 refused, 1 kept from before")
  })
}

test "a declaration that's cut short doesn't lose the line that it names" with scenarios {
  with_tool(() => {
    write_file("out", outgoing("O1", "2027-01-05", ["1 TEA IN 4 BOX - IN-2 1"]).cut_text("IN-2").0)
    expect run_command("in out -o jan") == cut_short("out", 2)
  })
}

test "a completed.txt that's cut short doesn't free its stock" with scenarios {
  with_tool(() => {
    first = filed("O1", "2027-01-05", ["1 TEA IN 4 BOX 40 IN-1 1"])
    write_file("done", first + outgoing("O2", "2027-01-06", ["1 TEA IN 6 BOX"]).trim_end())
    expect run_command("in done -o jan") == cut_short("done", 5)
  })
}

test "even a comment has to end in a whole line ending" with scenarios {
  with_tool(() => {
    write_file("in", arrivals.replace("\n", "\r\n") + "# end of January\r")
    expect run_command("in -o jan") == cut_short("in", 6)
  })
}

test "wherever a file is cut, it's called cut short just if that's inside a line" with scenarios {
  (command, sample) = each(
    ("cut out -o jan", arrivals),
    ("in cut -o jan", departure),
    ("in cut -o jan", departure_completed),
    ("in out -r cut -o jan", "# وصفات\n\n \npack TEA CTN = 24 BOX\nkit SET PCS = 2 BOX TEA IN\n"),
  )
  (mark, ending) = each(("", "\n"), ("\u{feff}", "\r\n"))
  with_tool(() => {
    var kept = List<u8>()
    for at, line in sample.lines() {
      whole_line = if at == 0 { "{mark}{line}{ending}" } else { "{line}{ending}" }
      for count, byte in whole_line.bytes {
        kept.push(byte)
        write_file("cut", kept)
        if count + 1 == whole_line.size or kept == mark.bytes {
          expect not run_command(command.replace("jan", "{kept.size}")).stderr.contains("cut short")
        } else {
          expect run_command(command) == cut_short("cut", at + 1)
          expect read_file("jan/completed.txt") is none
        }
      }
    }
  })
}

test "an empty file is whole, with or without a byte order mark" with scenarios {
  with_tool(() => {
    write_file("empty", each("", "\u{feff}"))
    write_file("packs", each("", "\u{feff}"))
    expect run_command("in out empty -r packs -o jan") == printed(0, "1 completed, 0 refused")
  })
}

test "a whole file in another encoding isn't called cut short" with scenarios {
  latin_1: List<u8> = ['#', 0xe9, '\n']
  utf16_little_endian: List<u8> = [0xff, 0xfe, '#', 0, '\r', 0, '\n', 0]
  utf16_big_endian: List<u8> = [0xfe, 0xff, 0, '#', 0, '\n']
  with_tool(() => {
    write_file("other", each(latin_1, utf16_little_endian, utf16_big_endian))
    expect run_command("in other -o jan") == stopped(2, "other: it isn't UTF-8 text")
  })
}

test "an earlier run's results aren't replaced" with scenarios {
  with_tool(() => {
    expect run_command("in out --out jan").exit_code == 0
    expect run_command("in --out jan") == stopped(3, "couldn't save jan: it already exists")
    expect read_file("jan/completed.txt") == departure_completed
  })
}

test "whatever fails, the results are all there or not at all" with scenarios {
  set_time_limit(120s)
  with_tool(
    () => check_all_or_nothing(each("in out --out jan", "in out --until 2027-01-05 --out jan"))
  )
}

test "two runs into one folder don't mix their results" with scenarios {
  with_tool(() => check_concurrent("in out --out jan", "in --out jan", busy: ["in progress"]))
}
