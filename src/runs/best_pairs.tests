// The counts and the table of best pairs, without --mixes.
import server/scenarios { CommandResult, read_file, run_command, write_file }
import /src/main { band_options, printed, refusal, three_carriers, with_tool }
import /src/model { Counts }

test "it counts the pairs, and lists the best" with scenarios {
  stdout = """
    Clean pairs: 2 of 6
    Dirty at order 1: 2
    Dirty at order 2: 0
    Dirty at order 3: 1
    Dirty at order 4: 0
    Dirty at order 5: 1

    Best  f1 kHz  f2 kHz  Margin kHz
       1    1010    1030           8

    """
  with_tool(() => {
    expect run_command("site {band_options} -o map.ppm") == CommandResult { stdout }
  })
}

test "each order has its own count" with scenarios {
  counts = Counts { clean: 11, dirty: [5, 4, 3, 10, 2] }
  listing = """
    Best  f1 kHz  f2 kHz  Margin kHz
       1    1060    1070          38

    """
  with_tool(() => {
    write_file("site", "1000 2\n2070 2\n4120 2\n")
    result = run_command("site --first 1000:1060:10 --second 1030:1070:10 --best 1 -o map.ppm")
    expect result == printed(counts, listing)
  })
}

test "--best sets the length of the list" with scenarios {
  with_tool(() => {
    command = "site -o map.ppm --first 1100:1200:10 --second 1300:1400:10"
    expect run_command(command).stdout.lines().size == 8 + 10
    expect run_command("{command} --best 3").stdout.lines().size == 8 + 3
    expect run_command("{command} --best {Int.max_value()}").exit_code == 0
    expect run_command("{command} --best 0") == refusal("--best: must be at least 1 (see --help)")
  })
}

test "it says when there's no pair to list" with scenarios {
  with_tool(() => {
    result = run_command("site -o map.ppm --first 1000:1000:1 --second 1020:1030:10")
    expect result.exit_code == 0
    expect result.stdout.ends_with("\nNo pair of two different frequencies is clean.\n")
  })
}

test "a last line needn't end, a guard has its edge, and f1 = f2 isn't listed" with scenarios {
  counts = Counts { clean: 1, dirty: [3, 0, 0, 0, 0] }
  listing = "No pair of two different frequencies is clean.\n"
  with_tool(() => {
    write_file("site", "153890 25")
    expect run_command("site --first 153915:153916:1 --second 153915:153916:1 -o map.ppm")
      == printed(counts, listing)
  })
}

test "a spreadsheet's list may have a byte-order mark, and end its lines with CR" with scenarios {
  listing = """
    Best  f1 kHz  f2 kHz  Margin kHz
       1  153175  153200         595
       2  153225  153200         590
       3  153175  153150         570
       4  153225  153175         540
       5  153200  153150         520
       6  153225  153150         470

    """
  with_tool(() => {
    write_file("site", "\u{feff}# from a spreadsheet\r152480 50 # paging\r153890 25\r155340 25\r")
    expect run_command("site --first 153175:153225:25 --second 153150:153200:25 -o map.svg")
      == printed(Counts { clean: 9 }, listing)
  })
}

test "a list of twelve is printed whole, with the chart for ten" with scenarios {
  counts = Counts { clean: 20 }
  listing = """
    Best  f1 kHz  f2 kHz  Margin kHz
       1  153200  160100         665
       2  153200  160125         665
       3  153200  160150         665
       4  153200  160175         665
       5  153175  160100         645
       6  153175  160125         645
       7  153175  160150         645
       8  153175  160175         645
       9  153150  160100         620
      10  153150  160125         620
      11  153150  160150         620
      12  153150  160175         620

    """
  with_tool(() => {
    write_file("site", three_carriers)
    command = "site --first 153100:153200:25 --second 160100:160175:25"
    expect run_command("{command} --best 12 -o map.svg") == printed(counts, listing)
    expect run_command("{command} --best 10 -o ten.svg").exit_code == 0
    chart = read_file("map.svg") else panic("it wasn't saved")
    expect read_file("ten.svg") == chart
    expect chart.contains(">The next 9<")
  })
}
