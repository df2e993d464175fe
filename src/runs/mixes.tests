// What --mixes does to the counts and the table.
import server/scenarios { CommandResult, run_command, write_file }
import /src/main { printed, with_tool }
import /src/model { Counts }

const hilltop = """
  # The carriers on a made-up VHF and UHF hilltop site.
  # kHz   guard
  146940  25    # amateur repeater
  148150  25    # civil air patrol
  151325  25    # forestry
  152480  50    # paging
  153890  25    # fire
  155340  25    # ambulance
  156800  75    # marine distress
  158730  25    # police
  160950  25    # railway
  162550  50    # weather
  163250  25    # hospital paging
  4625    10    # HF link
  310000  100   # telemetry
  453550  25    # transit
  462675  25    # business
  467900  25    # business
  618000  150   # studio link
  770500  100   # public safety

  """

test "--mixes counts the pairs with hits, and lists those with the fewest" with scenarios {
  stdout = """
    Clean pairs: 39921 of 58081
    Dirty at order 1: 7014
    Dirty at order 2: 2268
    Dirty at order 3: 4258
    Dirty at order 4: 2331
    Dirty at order 5: 2289
    Clean with a two-signal hit: 28985
    Clean with no hit: 0

    Best  f1 kHz  f2 kHz  Margin kHz  Two-signal  Three-signal
       1  156375  156400         275           0             1
       2  152200  160500         230           0             1
       3  152200  160525         230           0             1
       4  153800  160500          65           0             1
       5  153800  160525          65           0             1

    """
  with_tool(() => {
    write_file("site", hilltop)
    result = run_command(
      "site --first 151000:157000:25 --second 156000:162000:25 --mixes 12 --best 5 -o map.svg"
    )
    expect result == CommandResult { stdout }
  })
}

test "a pair counts both ways round but is listed once, and f1 = f2 clashes" with scenarios {
  counts = Counts { clean: 16, grey: 10, no_hit: 6 }
  listing = """
    Best  f1 kHz  f2 kHz  Margin kHz  Two-signal  Three-signal
       1    1280    1320          95           0             0
       2    1240    1280          55           0             0
       3    1240    1320          15           0             0
       4    1200    1240          15           2             0
       5    1200    1280          15           2             0
       6    1200    1320          15           2             0

    """
  with_tool(() => {
    write_file("site", "1000 5\n1100 5\n")
    result = run_command("site --first 1200:1320:40 --second 1200:1320:40 --mixes 0 -o map.svg")
    expect result == printed(counts, listing)
  })
}

test "a pair isn't listed if one frequency or its harmonic is in the other's guard" with scenarios {
  counts = Counts { clean: 12, grey: 5, no_hit: 7 }
  listing = """
    Best  f1 kHz  f2 kHz  Margin kHz  Two-signal  Three-signal
       1  100000  600012       47470           0             0
       2   99999  300012       47468           0             0
       3   99999  400012       47468           0             0
       4   99999  500012       47468           0             0
       5   99999  600012       47468           0             0
       6   99999  100012       47455           0             0
       7   99999  200012       47454           0             0

    """
  with_tool(() => {
    write_file("site", "152480 50\n")
    result =
      run_command("site --first 99999:100000:1 --second 100012:600012:100000 --mixes 12 -o map.svg")
    expect result == printed(counts, listing)
  })
}

test "it says when every clean pair clashes" with scenarios {
  counts = Counts { clean: 4, grey: 4, no_hit: 0 }
  listing = "Every clean pair clashes.\n"
  with_tool(() => {
    write_file("site", "152480 50\n")
    result = run_command(
      "site --first 160000:160001:1 --second 160000:160001:1 --mixes 12 --hits -o map.svg"
    )
    expect result == printed(counts, listing)
  })
}
