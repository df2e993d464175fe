// Runs the real main on a simulated machine, for the tests in runs/.
import server/scenarios { CommandResult, read_file_bytes, run_command, write_file }
import ./model { Counts, Run, model_hit_lists }
import ./ppm_reader { read_pixels }
import ./samples { Few, MixingSite, Name, SmallBand, numbers_of }

pub const band_options = "--first 1000:1020:10 --second 1020:1030:10"
pub const one_pair = "--first 153200:153200:25 --second 160150:160150:25"
pub const three_carriers = "152480 50\n153890 25\n155340 25\n"

// The machine starts with a list named "site", which has one carrier, at 1000 with a guard of 2.
pub fn with_tool(scene: fn()) {
  scenarios.run(main, autostart: false, files: [("site", "1000 2\n")], scene)
}

pub fn write_site(carriers: [(Int, Int)]) {
  write_file("site", carriers.map(((frequency, guard)) => "{frequency} {guard}\n").join(""))
}

pub fn printed(counts: Counts, listing: Str) -> CommandResult {
  CommandResult { stdout: counts.followed_by(listing) }
}

// All that --hits prints for a plane of one grey pair, given its row in the table and its list.
pub fn one_pair_result(row: Str, hits: Str) -> CommandResult {
  heading = "Best  f1 kHz  f2 kHz  Margin kHz  Two-signal  Three-signal"
  printed(Counts { clean: 1, grey: 1, no_hit: 0 }, "{heading}\n{row}\n\n{hits}")
}

pub fn refusal(message: Str) -> CommandResult {
  CommandResult { exit_code: 2, stderr: "clearance: {message}\n" }
}

pub fn saved_pixels(name: Str, width: Int, height: Int) -> List<Text> {
  image = read_file_bytes(name) else panic("it wasn't saved")
  read_pixels(image, width, height)
}

const hilltop = """
  # The carriers on a made-up VHF and UHF hilltop site.
  # kHz   guard
  146940  25    # amateur repeater
  148150  25    # civil air patrol
  151325  25    # forestry
  152480  50    # paging
  153890  25    # fire
  155340  25    # ambulance
  156800  75    # marine distress
  158730  25    # police
  160950  25    # railway
  162550  50    # weather
  163250  25    # hospital paging
  4625    10    # HF link
  310000  100   # telemetry
  453550  25    # transit
  462675  25    # business
  467900  25    # business
  618000  150   # studio link
  770500  100   # public safety

  """

test "--mixes counts the pairs with hits, and lists those with the fewest" with scenarios {
  stdout = """
    Clean pairs: 39921 of 58081
    Dirty at order 1: 7014
    Dirty at order 2: 2268
    Dirty at order 3: 4258
    Dirty at order 4: 2331
    Dirty at order 5: 2289
    Clean with a two-signal hit: 28985
    Clean with no hit: 0

    Best  f1 kHz  f2 kHz  Margin kHz  Two-signal  Three-signal
       1  156375  156400         275           0             1
       2  152200  160500         230           0             1
       3  152200  160525         230           0             1
       4  153800  160500          65           0             1
       5  153800  160525          65           0             1

    """
  with_tool(() => {
    write_file("site", hilltop)
    result = run_command(
      "site --first 151000:157000:25 --second 156000:162000:25 --mixes 12 --best 5 -o map.svg"
    )
    expect result == CommandResult { stdout }
  })
}

test "a pair counts both ways round but is listed once, and f1 = f2 clashes" with scenarios {
  counts = Counts { clean: 16, grey: 10, no_hit: 6 }
  listing = """
    Best  f1 kHz  f2 kHz  Margin kHz  Two-signal  Three-signal
       1    1280    1320          95           0             0
       2    1240    1280          55           0             0
       3    1240    1320          15           0             0
       4    1200    1240          15           2             0
       5    1200    1280          15           2             0
       6    1200    1320          15           2             0

    """
  with_tool(() => {
    write_file("site", "1000 5\n1100 5\n")
    result = run_command("site --first 1200:1320:40 --second 1200:1320:40 --mixes 0 -o map.svg")
    expect result == printed(counts, listing)
  })
}

test "a pair isn't listed if one frequency or its harmonic is in the other's guard" with scenarios {
  counts = Counts { clean: 12, grey: 5, no_hit: 7 }
  listing = """
    Best  f1 kHz  f2 kHz  Margin kHz  Two-signal  Three-signal
       1  100000  600012       47470           0             0
       2   99999  300012       47468           0             0
       3   99999  400012       47468           0             0
       4   99999  500012       47468           0             0
       5   99999  600012       47468           0             0
       6   99999  100012       47455           0             0
       7   99999  200012       47454           0             0

    """
  with_tool(() => {
    write_file("site", "152480 50\n")
    result =
      run_command("site --first 99999:100000:1 --second 100012:600012:100000 --mixes 12 -o map.svg")
    expect result == printed(counts, listing)
  })
}

test "it says when every clean pair clashes" with scenarios {
  counts = Counts { clean: 4, grey: 4, no_hit: 0 }
  listing = "Every clean pair clashes.\n"
  with_tool(() => {
    write_file("site", "152480 50\n")
    result = run_command(
      "site --first 160000:160001:1 --second 160000:160001:1 --mixes 12 --hits -o map.svg"
    )
    expect result == printed(counts, listing)
  })
}

test "--hits gives the two-signal hits first, and each kind by the frequency that's hit"
    with scenarios {
  counts = Counts { clean: 1, grey: 1, no_hit: 0 }
  listing = """
    Best  f1 kHz  f2 kHz  Margin kHz  Two-signal  Three-signal
       1  153200  160150         665           1             4

    Hits of 153200 and 160150:
    2*153200 - 153890 gives 152510, on 152480
    153890 + 158730 - 160150 gives 152470, on 152480
    152480 + 160150 - 158730 gives 153900, on 153890
    152480 + 160150 - 153890 gives 158740, on 158730
    153890 + 158730 - 152480 gives 160140, on 160150

    """
  with_tool(() => {
    write_file("site", "151325 25\n152480 50\n153890 25\n158730 25\n160950 25\n162550 50\n")
    result = run_command(
      "site --first 153200:153200:25 --second 160150:160150:25 --mixes 12 --hits -o map.svg"
    )
    expect result == printed(counts, listing)
  })
}

test "--hits has each listed pair in turn, even one with none" with scenarios {
  counts = Counts { clean: 4, grey: 3, no_hit: 1 }
  listing = """
    Best  f1 kHz  f2 kHz  Margin kHz  Two-signal  Three-signal
       1    1206    5000         101           0             0
       2    1205    5000         100           1             0
       3    1204    5000          99           1             0
       4    1203    5000          98           2             0

    Hits of 1206 and 5000:
    none

    Hits of 1205 and 5000:
    2*1100 - 1205 gives 995, on 1000

    Hits of 1204 and 5000:
    2*1100 - 1204 gives 996, on 1000

    Hits of 1203 and 5000:
    2*1100 - 1203 gives 997, on 1000
    2*1100 - 1000 gives 1200, on 1203

    """
  with_tool(() => {
    write_file("site", "1000 5\n1100 5\n")
    result =
      run_command("site --first 1203:1206:1 --second 5000:5000:1 --mixes 3 --hits -o map.svg")
    expect result == printed(counts, listing)
  })
}

test "a repeated carrier has its widest guard, and a mix in two guards is two hits" with scenarios {
  counts = Counts { clean: 1, grey: 1, no_hit: 0 }
  listing = """
    Best  f1 kHz  f2 kHz  Margin kHz  Two-signal  Three-signal
       1    1053    7000          37           2             0

    Hits of 1053 and 7000:
    2*1053 - 1000 gives 1106, on 1100
    2*1053 - 1000 gives 1106, on 1104

    """
  with_tool(() => {
    write_file("site", "1100 2\n1000 0\n1100 10\n1104 5\n1000 0\n")
    result =
      run_command("site --first 1053:1053:1 --second 7000:7000:1 --mixes 0 --hits -o map.ppm")
    expect result == printed(counts, listing)
  })
}

test "--hits gives a mix without its sign" with scenarios {
  counts = Counts { clean: 1, grey: 1, no_hit: 0 }
  listing = """
    Best  f1 kHz  f2 kHz  Margin kHz  Two-signal  Three-signal
       1    1000    5700         300           2             4

    Hits of 1000 and 5700:
    2*1000 - 2300 gives 300, on 300
    2*1000 + 300 gives 2300, on 2300
    2300 + 5700 - 9000 gives 1000, on 1000
    1000 + 5700 - 9000 gives 2300, on 2300
    1000 + 2300 - 9000 gives 5700, on 5700
    1000 + 2300 + 5700 gives 9000, on 9000

    """
  with_tool(() => {
    write_file("site", "300 0\n2300 0\n9000 0\n")
    result =
      run_command("site --first 1000:1000:1 --second 5700:5700:1 --mixes 0 --hits -o map.svg")
    expect result == printed(counts, listing)
  })
}

test "2A + B and A + B + C are mixes too" with scenarios {
  counts = Counts { clean: 2, grey: 1, no_hit: 0 }
  listing = """
    Best  f1 kHz  f2 kHz  Margin kHz  Two-signal  Three-signal
       1  156400  160500         425           0             1
       2  151725  160500         375           1             0

    Hits of 156400 and 160500:
    151325 + 156400 + 462675 (business) gives 770400, on 770500 (public safety)

    Hits of 151725 and 160500:
    2*4625 (HF link) + 151725 gives 160975, on 160950 (railway)

    """
  with_tool(() => {
    write_file(
      "site",
      "4625 10 HF link\n160950 25 railway\n151325 25\n462675 25 business\n770500 100 public safety\n",
    )
    result = run_command(
      "site --first 151725:156400:4675 --second 160500:160500:25 --mixes 12 --hits -o map.svg"
    )
    expect result == printed(counts, listing)
  })
}

test "in a tie, the difference comes before the sum" with scenarios {
  hits = """
    Hits of 2000 and 7300:
    2*1000 - 10 gives 1990, on 2000
    2*1000 + 10 gives 2010, on 2000

    """
  with_tool(() => {
    write_file("site", "1000 0\n10 0\n")
    expect run_command("site --first 2000:2000:1 --second 7300:7300:1 --mixes 12 --hits -o map.ppm")
      == one_pair_result("   1    2000    7300         300           2             0", hits)
  })
}

test "--hits adds nothing if no pair is listed" with scenarios {
  counts = Counts { clean: 0, dirty: [3, 0, 0, 0, 0], grey: 0, no_hit: 0 }
  listing = "No pair of two different frequencies is clean.\n"
  with_tool(() => {
    write_file("site", "1000 5\n")
    result = run_command("site --first 995:1005:5 --second 2000:2000:1 --mixes 0 --hits -o map.svg")
    expect result == printed(counts, listing)
  })
}

test "--hits names a carrier, whether it's in the mix or is hit" with scenarios {
  hits = """
    Hits of 153200 and 160150:
    2*153200 - 153890 (fire) gives 152510, on 152480 (paging)
    153890 (fire) + 158730 (police) - 160150 gives 152470, on 152480 (paging)
    152480 (paging) + 160150 - 158730 (police) gives 153900, on 153890 (fire)
    152480 (paging) + 160150 - 153890 (fire) gives 158740, on 158730 (police)
    153890 (fire) + 158730 (police) - 152480 (paging) gives 160140, on 160150

    """
  with_tool(() => {
    write_file("site", "152480 50 paging\n153890 25 fire\n158730 25 police\n")
    expect run_command("site {one_pair} --mixes 12 --hits -o map.svg")
      == one_pair_result("   1  153200  160150         665           1             4", hits)
  })
}

test "a carrier needn't have a name, and a comment isn't one" with scenarios {
  hits = """
    Hits of 153200 and 160150:
    2*153200 - 153890 (fire) gives 152510, on 152480
    153890 (fire) + 158730 - 160150 gives 152470, on 152480
    152480 + 160150 - 158730 gives 153900, on 153890 (fire)
    152480 + 160150 - 153890 (fire) gives 158740, on 158730
    153890 (fire) + 158730 - 152480 gives 160140, on 160150

    """
  with_tool(() => {
    write_file("site", "152480 50   # paging\n153890 25 fire\n158730 25\n")
    expect run_command("site {one_pair} --mixes 12 --hits -o map.ppm")
      == one_pair_result("   1  153200  160150         665           1             4", hits)
  })
}

test "a name may have several words, in any alphabet" with scenarios {
  hits = """
    Hits of 153200 and 160150:
    2*153200 - 153890 (fire & rescue) gives 152510, on 152480 (Météo nord)
    153890 (fire & rescue) + 158730 (channel 16) - 160150 gives 152470, on 152480 (Météo nord)
    152480 (Météo nord) + 160150 - 158730 (channel 16) gives 153900, on 153890 (fire & rescue)
    152480 (Météo nord) + 160150 - 153890 (fire & rescue) gives 158740, on 158730 (channel 16)
    153890 (fire & rescue) + 158730 (channel 16) - 152480 (Météo nord) gives 160140, on 160150

    """
  with_tool(() => {
    write_file(
      "site",
      "152480\t50\t Météo   nord  # until June\r\n153890 25 fire & rescue#main\r\n158730 25 channel 16",
    )
    expect run_command("site {one_pair} --mixes 12 --hits -o map.ppm")
      == one_pair_result("   1  153200  160150         665           1             4", hits)
  })
}

test "a repeated frequency has each of its names once, whichever guard is widest" with scenarios {
  hits = """
    Hits of 153200 and 160150:
    2*153200 - 153890 (fire) gives 152510, on 152480 (paging, hospital)

    """
  with_tool(() => {
    write_file(
      "site",
      "152480 5 paging\n153890 25 fire\n152480 50\n152480 10 hospital\n153890 12 fire\n152480 5 paging\n",
    )
    expect run_command("site {one_pair} --mixes 12 --hits -o map.ppm")
      == one_pair_result("   1  153200  160150         665           1             0", hits)
  })
}

test "the number after 'gives' has no name, even if it's a carrier's" with scenarios {
  hits = """
    Hits of 152000 and 158300:
    2*151000 (harbour) - 152000 gives 150000, on 150000 (taxi)
    2*151000 (harbour) - 150000 (taxi) gives 152000, on 152000
    151000 (harbour) + 157300 (rail) - 158300 gives 150000, on 150000 (taxi)
    150000 (taxi) + 158300 - 157300 (rail) gives 151000, on 151000 (harbour)
    152000 + 157300 (rail) - 158300 gives 151000, on 151000 (harbour)
    151000 (harbour) + 158300 - 157300 (rail) gives 152000, on 152000
    150000 (taxi) + 158300 - 151000 (harbour) gives 157300, on 157300 (rail)
    151000 (harbour) + 158300 - 152000 gives 157300, on 157300 (rail)
    151000 (harbour) + 157300 (rail) - 150000 (taxi) gives 158300, on 158300
    152000 + 157300 (rail) - 151000 (harbour) gives 158300, on 158300

    """
  with_tool(() => {
    write_file("site", "150000 10 taxi\n151000 10 harbour\n157300 10 rail\n")
    expect run_command(
      "site --first 152000:152000:25 --second 158300:158300:25 --mixes 12 --hits -o map.ppm"
    ) == one_pair_result("   1  152000  158300         990           2             8", hits)
  })
}

test "the counts and the table have no names" with scenarios {
  counts = Counts { clean: 4, dirty: [0, 0, 2, 0, 0] }
  listing = """
    Best  f1 kHz  f2 kHz  Margin kHz
       1  153150  153950          35
       2  153175  153950          30
       3  153150  153925          10
       4  153175  153925           5

    """
  with_tool(() => {
    write_file("site", "152480 50 paging\n153890 25 fire\n155340 25 ambulance\n")
    expect run_command("site --first 153150:153200:25 --second 153925:153950:25 -o map.ppm")
      == printed(counts, listing)
  })
}

test "a name may still have numbers, and a comment may have any" with scenarios {
  hits = """
    Hits of 153200 and 160150:
    2*153200 - 153890 (- fire 1 and 2) gives 152510, on 152480 (2m repeater)
    153890 (- fire 1 and 2) + 158730 (channel 16) - 160150 gives 152470, on 152480 (2m repeater)
    152480 (2m repeater) + 160150 - 158730 (channel 16) gives 153900, on 153890 (- fire 1 and 2)
    152480 (2m repeater) + 160150 - 153890 (- fire 1 and 2) gives 158740, on 158730 (channel 16)
    153890 (- fire 1 and 2) + 158730 (channel 16) - 152480 (2m repeater) gives 160140, on 160150

    """
  with_tool(() => {
    write_file(
      "site",
      "152480 50 2m repeater # was 152475 25\n153890 25 - fire 1 and 2\n158730 25 channel 16\n",
    )
    expect run_command("site {one_pair} --mixes 12 --hits -o map.ppm")
      == one_pair_result("   1  153200  160150         665           1             4", hits)
  })
}

test "names change just the lines of --hits, and those match the model" (
  site: MixingSite,
  repeats: List<(Few, Few, Name)>,
  guard: Few,
  first: SmallBand,
  second: SmallBand,
  format: Format,
) with scenarios {
  // The named lines repeat the site's frequencies, with guards of their own.
  drawn = numbers_of(site)
  lines = repeats.map(((at, width, name)) => (drawn[at % drawn.size].0, Int(width), name))
    + drawn.map(((frequency, width)) => (frequency, width, Name.unnamed))
  carriers = lines.map(line => (line.0, line.1))
  names = lines.filter(line => line.2 is not :unnamed).map(line => (line.0, "{line.2.words}"))
  lists = model_hit_lists(Run {
    carriers,
    first: first.band(),
    second: second.band(),
    mix_guard: guard,
    names,
  })

  out = "map.{format.name}"
  command = "site --first {first.band()} --second {second.band()} -o {out}"
  with_tool(() => {
    for options in ["", " --mixes {guard}"] {
      write_site(carriers)
      unnamed = run_command(command + options)
      picture = read_file_bytes(out) else panic("it wasn't saved")

      write_file("site", lines.map(line => "{line.0} {line.1} {line.2.words}\n").join(""))
      write_file(out, "an older picture")
      expect run_command(command + options) == unnamed and read_file_bytes(out) == picture
      if not options.is_empty() {
        expect run_command("{command}{options} --hits")
          == CommandResult { stdout: unnamed.stdout + lists }
        expect read_file_bytes(out) == picture
      }
    }
  })
}
