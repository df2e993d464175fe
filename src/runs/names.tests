// Carriers' names, which only the lines of --hits show. bad_lists.tests has those that are refused.
import server/scenarios { CommandResult, read_file_bytes, run_command, write_file }
import /src/main { Format, one_pair, one_pair_result, printed, with_tool, write_site }
import /src/model { Counts, Run, model_hit_lists }
import /src/samples { Few, MixingSite, Name, SmallBand, numbers_of }

test "--hits names a carrier, whether it's in the mix or is hit" with scenarios {
  hits = """
    Hits of 153200 and 160150:
    2*153200 - 153890 (fire) gives 152510, on 152480 (paging)
    153890 (fire) + 158730 (police) - 160150 gives 152470, on 152480 (paging)
    152480 (paging) + 160150 - 158730 (police) gives 153900, on 153890 (fire)
    152480 (paging) + 160150 - 153890 (fire) gives 158740, on 158730 (police)
    153890 (fire) + 158730 (police) - 152480 (paging) gives 160140, on 160150

    """
  with_tool(() => {
    write_file("site", "152480 50 paging\n153890 25 fire\n158730 25 police\n")
    expect run_command("site {one_pair} --mixes 12 --hits -o map.svg")
      == one_pair_result("   1  153200  160150         665           1             4", hits)
  })
}

test "a carrier needn't have a name, and a comment isn't one" with scenarios {
  hits = """
    Hits of 153200 and 160150:
    2*153200 - 153890 (fire) gives 152510, on 152480
    153890 (fire) + 158730 - 160150 gives 152470, on 152480
    152480 + 160150 - 158730 gives 153900, on 153890 (fire)
    152480 + 160150 - 153890 (fire) gives 158740, on 158730
    153890 (fire) + 158730 - 152480 gives 160140, on 160150

    """
  with_tool(() => {
    write_file("site", "152480 50   # paging\n153890 25 fire\n158730 25\n")
    expect run_command("site {one_pair} --mixes 12 --hits -o map.ppm")
      == one_pair_result("   1  153200  160150         665           1             4", hits)
  })
}

test "a name may have several words, in any alphabet" with scenarios {
  hits = """
    Hits of 153200 and 160150:
    2*153200 - 153890 (fire & rescue) gives 152510, on 152480 (Météo nord)
    153890 (fire & rescue) + 158730 (channel 16) - 160150 gives 152470, on 152480 (Météo nord)
    152480 (Météo nord) + 160150 - 158730 (channel 16) gives 153900, on 153890 (fire & rescue)
    152480 (Météo nord) + 160150 - 153890 (fire & rescue) gives 158740, on 158730 (channel 16)
    153890 (fire & rescue) + 158730 (channel 16) - 152480 (Météo nord) gives 160140, on 160150

    """
  with_tool(() => {
    write_file(
      "site",
      "152480\t50\t Météo   nord  # until June\r\n153890 25 fire & rescue#main\r\n158730 25 channel 16",
    )
    expect run_command("site {one_pair} --mixes 12 --hits -o map.ppm")
      == one_pair_result("   1  153200  160150         665           1             4", hits)
  })
}

test "a name may still have numbers, and a comment may have any" with scenarios {
  hits = """
    Hits of 153200 and 160150:
    2*153200 - 153890 (- fire 1 and 2) gives 152510, on 152480 (2m repeater)
    153890 (- fire 1 and 2) + 158730 (channel 16) - 160150 gives 152470, on 152480 (2m repeater)
    152480 (2m repeater) + 160150 - 158730 (channel 16) gives 153900, on 153890 (- fire 1 and 2)
    152480 (2m repeater) + 160150 - 153890 (- fire 1 and 2) gives 158740, on 158730 (channel 16)
    153890 (- fire 1 and 2) + 158730 (channel 16) - 152480 (2m repeater) gives 160140, on 160150

    """
  with_tool(() => {
    write_file(
      "site",
      "152480 50 2m repeater # was 152475 25\n153890 25 - fire 1 and 2\n158730 25 channel 16\n",
    )
    expect run_command("site {one_pair} --mixes 12 --hits -o map.ppm")
      == one_pair_result("   1  153200  160150         665           1             4", hits)
  })
}

test "a repeated frequency has each of its names once, whichever guard is widest" with scenarios {
  hits = """
    Hits of 153200 and 160150:
    2*153200 - 153890 (fire) gives 152510, on 152480 (paging, hospital)

    """
  with_tool(() => {
    write_file(
      "site",
      "152480 5 paging\n153890 25 fire\n152480 50\n152480 10 hospital\n153890 12 fire\n152480 5 paging\n",
    )
    expect run_command("site {one_pair} --mixes 12 --hits -o map.ppm")
      == one_pair_result("   1  153200  160150         665           1             0", hits)
  })
}

test "names differ by their capitals, and a control character isn't printed" with scenarios {
  hits = """
    Hits of 153200 and 160150:
    2*153200 - 153890 (fire, Fire) gives 152510, on 152480 (pag\u{fffd}ing)

    """
  with_tool(() => {
    write_file("site", "152480 50 pag\u{1b}ing\n153890 25 fire\n153890 25 Fire\n")
    expect run_command("site {one_pair} --mixes 12 --hits -o map.ppm")
      == one_pair_result("   1  153200  160150         665           1             0", hits)
  })
}

test "the number after 'gives' has no name, even if it's a carrier's" with scenarios {
  hits = """
    Hits of 152000 and 158300:
    2*151000 (harbour) - 152000 gives 150000, on 150000 (taxi)
    2*151000 (harbour) - 150000 (taxi) gives 152000, on 152000
    151000 (harbour) + 157300 (rail) - 158300 gives 150000, on 150000 (taxi)
    150000 (taxi) + 158300 - 157300 (rail) gives 151000, on 151000 (harbour)
    152000 + 157300 (rail) - 158300 gives 151000, on 151000 (harbour)
    151000 (harbour) + 158300 - 157300 (rail) gives 152000, on 152000
    150000 (taxi) + 158300 - 151000 (harbour) gives 157300, on 157300 (rail)
    151000 (harbour) + 158300 - 152000 gives 157300, on 157300 (rail)
    151000 (harbour) + 157300 (rail) - 150000 (taxi) gives 158300, on 158300
    152000 + 157300 (rail) - 151000 (harbour) gives 158300, on 158300

    """
  with_tool(() => {
    write_file("site", "150000 10 taxi\n151000 10 harbour\n157300 10 rail\n")
    expect run_command(
      "site --first 152000:152000:25 --second 158300:158300:25 --mixes 12 --hits -o map.ppm"
    ) == one_pair_result("   1  152000  158300         990           2             8", hits)
  })
}

test "the counts and the table have no names" with scenarios {
  counts = Counts { clean: 4, dirty: [0, 0, 2, 0, 0] }
  listing = """
    Best  f1 kHz  f2 kHz  Margin kHz
       1  153150  153950          35
       2  153175  153950          30
       3  153150  153925          10
       4  153175  153925           5

    """
  with_tool(() => {
    write_file("site", "152480 50 paging\n153890 25 fire\n155340 25 ambulance\n")
    expect run_command("site --first 153150:153200:25 --second 153925:153950:25 -o map.ppm")
      == printed(counts, listing)
  })
}

test "names change just the lines of --hits, and those match the model" (
  site: MixingSite,
  repeats: List<(Few, Few, Name)>,
  guard: Few,
  first: SmallBand,
  second: SmallBand,
  format: Format,
) with scenarios {
  // The named lines repeat the site's frequencies, with guards of their own.
  drawn = numbers_of(site)
  lines = repeats.map(((at, width, name)) => (drawn[at % drawn.size].0, Int(width), name))
    + drawn.map(((frequency, width)) => (frequency, width, Name.unnamed))
  carriers = lines.map(line => (line.0, line.1))
  names = lines.filter(line => line.2 is not :unnamed).map(line => (line.0, "{line.2.words}"))
  lists = model_hit_lists(Run {
    carriers,
    first: first.band(),
    second: second.band(),
    mix_guard: guard,
    names,
  })

  out = "map.{format.name}"
  command = "site --first {first.band()} --second {second.band()} -o {out}"
  with_tool(() => {
    for options in ["", " --mixes {guard}"] {
      write_site(carriers)
      unnamed = run_command(command + options)
      picture = read_file_bytes(out) else panic("it wasn't saved")

      write_file("site", lines.map(line => "{line.0} {line.1} {line.2.words}\n").join(""))
      write_file(out, "an older picture")
      expect run_command(command + options) == unnamed and read_file_bytes(out) == picture
      if not options.is_empty() {
        expect run_command("{command}{options} --hits")
          == CommandResult { stdout: unnamed.stdout + lists }
        expect read_file_bytes(out) == picture
      }
    }
  })
}
