// The limit on a plane's size, which is --max-pairs.
import server/scenarios { CommandResult, read_file, read_file_bytes, run_command, write_file }
import /src/main { Format, band_options, printed, refusal, three_carriers, with_tool, write_site }
import /src/model { Counts }
import /src/samples { Few, FewCarriers, SmallBand, numbers_of }

fn size_refusal(size: Str, limit: Int) -> CommandResult {
  advice = "narrow a band, widen a step or raise --max-pairs"
  refusal("too many pairs: {size} is more than {limit}; {advice}")
}

test "a plane may have exactly --max-pairs pairs, and no more" with scenarios {
  counts = Counts { clean: 4, dirty: [0, 0, 2, 0, 0] }
  listing = """
    Best  f1 kHz  f2 kHz  Margin kHz
       1  153150  153950          35
       2  153175  153950          30
       3  153150  153925          10
       4  153175  153925           5

    """
  with_tool(() => {
    write_file("site", three_carriers)
    command = "site --first 153150:153224:25 --second 153925:153950:25 -o map.ppm"
    expect run_command("{command} --max-pairs 5") == size_refusal("3 by 2", 5)
    expect read_file_bytes("map.ppm") is none
    expect run_command("{command} --max-pairs 6") == printed(counts, listing)
  })
}

test "the limit is 25 million by default, and a refusal keeps the old picture" with scenarios {
  name = each("map.ppm", "map.svg")
  with_tool(() => {
    write_file(name, "an older picture")
    expect run_command("site --first 136000:161000:5 --second 400000:424995:5 -o {name}")
      == size_refusal("5001 by 5000", 25_000_000)
    expect read_file(name) == "an older picture"
  })
}

test "a plane is refused even if its size doesn't fit in 64 bits" with scenarios {
  with_tool(() => {
    expect run_command("site --first 1:4294967296:1 --second 1:4294967296:1 -o map.svg")
      == size_refusal("4294967296 by 4294967296", 25_000_000)

    most = 10.pow(18)
    limit = each(most, Int.max_value())
    expect run_command("site --first 1:{most}:1 --second 1:{most}:1 --max-pairs {limit} -o map.ppm")
      == size_refusal("{most} by {most}", limit)
  })
}

test "--max-pairs takes just a whole number of at least 1" with scenarios {
  with_tool(() => {
    command = "site --first 153150:153150:25 --second 153925:153925:25 -o map.ppm --max-pairs"
    expect run_command("{command} {each(0, -1)}")
      == refusal("--max-pairs: must be at least 1 (see --help)")
    expect run_command("{command} {each("1.5", "25e6", "many")}")
      == refusal("--max-pairs has to be an integer (see --help)")
    expect run_command("{command} 9223372036854775808")
      == refusal("--max-pairs is out of range (see --help)")
    expect read_file_bytes("map.ppm") is none
    expect run_command("{command} 1").exit_code == 0
  })
}

test "--max-pairs applies with --mixes too" with scenarios {
  with_tool(() => {
    command = "site {band_options} --mixes 1 -o map.ppm --max-pairs"
    expect run_command("{command} 5") == size_refusal("3 by 2", 5)
    expect read_file_bytes("map.ppm") is none
    expect run_command("{command} 6").exit_code == 0
  })
}

test "--help lists --max-pairs, with its default" with scenarios {
  with_tool(() => {
    lines = run_command("--help").stdout.lines().map(line => copy line)
    expect lines.any(line => line.contains("--max-pairs N") and line.contains("25000000"))
  })
}

test "the limit refuses a larger plane, and changes nothing else" (
  site: FewCarriers,
  first: SmallBand,
  second: SmallBand,
  format: Format,
  spare: Few,
) with scenarios {
  (width, height) = (first.steps + 1, second.steps + 1)
  name = "map.{format.name}"
  command = "site --first {first.band()} --second {second.band()} -o {name}"

  with_tool(() => {
    write_site(numbers_of(site))
    usual = run_command(command)
    picture = read_file_bytes(name) else panic("it wasn't saved")
    expect usual.exit_code == 0

    for limit in [max(width * height - 1 - spare, 1), width * height + spare, Int.max_value()] {
      write_file(name, "an older picture")
      result = run_command("{command} --max-pairs {limit}")
      if width * height <= limit {
        expect result == usual and read_file_bytes(name) == picture
      } else {
        expect result == size_refusal("{width} by {height}", limit)
        expect read_file(name) == "an older picture"
      }
    }
  })
}
