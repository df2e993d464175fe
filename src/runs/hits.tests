// The lines of --hits. names.tests has the names in them.
import server/scenarios { run_command, write_file }
import /src/main { one_pair_result, printed, with_tool }
import /src/model { Counts }

test "--hits gives the two-signal hits first, and each kind by the frequency that's hit"
    with scenarios {
  counts = Counts { clean: 1, grey: 1, no_hit: 0 }
  listing = """
    Best  f1 kHz  f2 kHz  Margin kHz  Two-signal  Three-signal
       1  153200  160150         665           1             4

    Hits of 153200 and 160150:
    2*153200 - 153890 gives 152510, on 152480
    153890 + 158730 - 160150 gives 152470, on 152480
    152480 + 160150 - 158730 gives 153900, on 153890
    152480 + 160150 - 153890 gives 158740, on 158730
    153890 + 158730 - 152480 gives 160140, on 160150

    """
  with_tool(() => {
    write_file("site", "151325 25\n152480 50\n153890 25\n158730 25\n160950 25\n162550 50\n")
    result = run_command(
      "site --first 153200:153200:25 --second 160150:160150:25 --mixes 12 --hits -o map.svg"
    )
    expect result == printed(counts, listing)
  })
}

test "--hits has each listed pair in turn, even one with none" with scenarios {
  counts = Counts { clean: 4, grey: 3, no_hit: 1 }
  listing = """
    Best  f1 kHz  f2 kHz  Margin kHz  Two-signal  Three-signal
       1    1206    5000         101           0             0
       2    1205    5000         100           1             0
       3    1204    5000          99           1             0
       4    1203    5000          98           2             0

    Hits of 1206 and 5000:
    none

    Hits of 1205 and 5000:
    2*1100 - 1205 gives 995, on 1000

    Hits of 1204 and 5000:
    2*1100 - 1204 gives 996, on 1000

    Hits of 1203 and 5000:
    2*1100 - 1203 gives 997, on 1000
    2*1100 - 1000 gives 1200, on 1203

    """
  with_tool(() => {
    write_file("site", "1000 5\n1100 5\n")
    result =
      run_command("site --first 1203:1206:1 --second 5000:5000:1 --mixes 3 --hits -o map.svg")
    expect result == printed(counts, listing)
  })
}

test "a repeated carrier has its widest guard, and a mix in two guards is two hits" with scenarios {
  counts = Counts { clean: 1, grey: 1, no_hit: 0 }
  listing = """
    Best  f1 kHz  f2 kHz  Margin kHz  Two-signal  Three-signal
       1    1053    7000          37           2             0

    Hits of 1053 and 7000:
    2*1053 - 1000 gives 1106, on 1100
    2*1053 - 1000 gives 1106, on 1104

    """
  with_tool(() => {
    write_file("site", "1100 2\n1000 0\n1100 10\n1104 5\n1000 0\n")
    result =
      run_command("site --first 1053:1053:1 --second 7000:7000:1 --mixes 0 --hits -o map.ppm")
    expect result == printed(counts, listing)
  })
}

test "--hits gives a mix without its sign" with scenarios {
  counts = Counts { clean: 1, grey: 1, no_hit: 0 }
  listing = """
    Best  f1 kHz  f2 kHz  Margin kHz  Two-signal  Three-signal
       1    1000    5700         300           2             4

    Hits of 1000 and 5700:
    2*1000 - 2300 gives 300, on 300
    2*1000 + 300 gives 2300, on 2300
    2300 + 5700 - 9000 gives 1000, on 1000
    1000 + 5700 - 9000 gives 2300, on 2300
    1000 + 2300 - 9000 gives 5700, on 5700
    1000 + 2300 + 5700 gives 9000, on 9000

    """
  with_tool(() => {
    write_file("site", "300 0\n2300 0\n9000 0\n")
    result =
      run_command("site --first 1000:1000:1 --second 5700:5700:1 --mixes 0 --hits -o map.svg")
    expect result == printed(counts, listing)
  })
}

test "2A + B and A + B + C are mixes too" with scenarios {
  counts = Counts { clean: 2, grey: 1, no_hit: 0 }
  listing = """
    Best  f1 kHz  f2 kHz  Margin kHz  Two-signal  Three-signal
       1  156400  160500         425           0             1
       2  151725  160500         375           1             0

    Hits of 156400 and 160500:
    151325 + 156400 + 462675 (business) gives 770400, on 770500 (public safety)

    Hits of 151725 and 160500:
    2*4625 (HF link) + 151725 gives 160975, on 160950 (railway)

    """
  with_tool(() => {
    write_file(
      "site",
      "4625 10 HF link\n160950 25 railway\n151325 25\n462675 25 business\n770500 100 public safety\n",
    )
    result = run_command(
      "site --first 151725:156400:4675 --second 160500:160500:25 --mixes 12 --hits -o map.svg"
    )
    expect result == printed(counts, listing)
  })
}

test "in a tie, the difference comes before the sum" with scenarios {
  hits = """
    Hits of 2000 and 7300:
    2*1000 - 10 gives 1990, on 2000
    2*1000 + 10 gives 2010, on 2000

    """
  with_tool(() => {
    write_file("site", "1000 0\n10 0\n")
    expect run_command("site --first 2000:2000:1 --second 7300:7300:1 --mixes 12 --hits -o map.ppm")
      == one_pair_result("   1    2000    7300         300           2             0", hits)
  })
}

test "the largest frequencies are exact, and widen the table's columns" with scenarios {
  listing = """
    Best              f1 kHz              f2 kHz  Margin kHz  Two-signal  Three-signal
       1  999999999999999993  500000000000001000           6           2             0

    Hits of 999999999999999993 and 500000000000001000:
    2*999999999999999993 - 1000000000000000000 (top) gives 999999999999999986, on 999999999999999986
    2*999999999999999993 - 999999999999999986 gives 1000000000000000000, on 1000000000000000000 (top)

    """
  with_tool(() => {
    write_file("site", "1000000000000000000 0 top\n999999999999999986 1\n")
    first = "999999999999999993:999999999999999993:1"
    second = "500000000000001000:500000000000001000:1"
    expect run_command("site --first {first} --second {second} --mixes 0 --hits -o map.ppm")
      == printed(Counts { clean: 1, grey: 1, no_hit: 0 }, listing)
  })
}

test "a carrier or its harmonic in a new frequency's guard isn't a hit" with scenarios {
  listing = """
    Best  f1 kHz  f2 kHz  Margin kHz  Two-signal  Three-signal
       1  304960  160150        7665           0             0
       2  152490  160150           5           0             0

    Hits of 304960 and 160150:
    none

    Hits of 152490 and 160150:
    none

    """
  with_tool(() => {
    write_file("site", "152480 5\n")
    bands = "--first 152490:304960:152470 --second 160150:160150:25"
    expect run_command("site {bands} --mixes 12 --hits -o map.ppm")
      == printed(Counts { clean: 2, grey: 0, no_hit: 2 }, listing)
  })
}

test "--hits adds nothing if no pair is listed" with scenarios {
  counts = Counts { clean: 0, dirty: [3, 0, 0, 0, 0], grey: 0, no_hit: 0 }
  listing = "No pair of two different frequencies is clean.\n"
  with_tool(() => {
    write_file("site", "1000 5\n")
    result = run_command("site --first 995:1005:5 --second 2000:2000:1 --mixes 0 --hits -o map.svg")
    expect result == printed(counts, listing)
  })
}
