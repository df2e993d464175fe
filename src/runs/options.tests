// The command line, and --help. limit.tests has --max-pairs.
import server/scenarios { read_file, read_file_bytes, run_command, write_file }
import /src/main { band_options, refusal, with_tool }
import /src/site { max_khz }

test "a bad band is refused" with scenarios {
  with_tool(() => {
    result = run_command("site -o map.ppm --first 2:1:1 --second 1:2:1")
    expect result.exit_code == 2
    expect result.stderr.contains("--first must be LOW:HIGH:STEP")
  })
}

test "--mixes takes just a guard" with scenarios {
  with_tool(() => {
    command = "site {band_options} -o map.ppm --mixes"
    expect run_command("{command} {each(-1, max_khz + 1)}")
      == refusal("--mixes: must be from 0 to 10^18 kHz (see --help)")
    expect run_command("{command} {each("12.5", "wide")}")
      == refusal("--mixes has to be an integer (see --help)")
    expect read_file_bytes("map.ppm") is none
    expect run_command("{command} {each(0, max_khz)}").exit_code == 0
  })
}

test "--hits without --mixes is refused" with scenarios {
  with_tool(() => {
    write_file("site", "1000 5\n1100 5\n")
    expect run_command("site --first 1203:1206:1 --second 5000:5000:1 --hits -o map.svg")
      == refusal("--hits needs --mixes (see --help)")
    expect read_file("map.svg") is none
  })
}

test "--help describes --mixes and --hits" with scenarios {
  with_tool(() => {
    lines = run_command("--help").stdout.lines().map(line => copy line)
    expect lines.any(line => line.contains("--mixes GUARD") and line.contains("rank by mixes"))
    expect lines.any(line => line.contains("--hits") and line.contains("each listed pair's hits"))
  })
}

test "--help describes names" with scenarios {
  with_tool(() => {
    expect run_command("--help").stdout.contains("A name may follow the guard")
  })
}
