// The lists of carriers that are refused.
import server/scenarios { read_file_bytes, run_command, write_file }
import /src/main { band_options, one_pair, refusal, with_tool }

// If one of the lists below lost its carrier at 153890, this pair would be listed, right on it.
const on_fire = "--first 153890:153890:1 --second 160150:160150:1"

const stray_number =
  "the name has a number after a digit, as if two lines ran together or a number has a space in it"

fn check_refused(list: Str, bands: Str, message: Str) {
  write_file("site", list)
  expect run_command("site {bands} -o map.ppm") == refusal("site: {message}")
  expect read_file_bytes("map.ppm") is none
}

test "a list that can't be read is refused" with scenarios {
  with_tool(() => {
    expect run_command("missing {band_options} -o map.ppm")
      == refusal("missing: no such file or folder")
    write_file("site", "1000 2\n1500 12.5\n")
    expect run_command("site {band_options} -o map.ppm")
      == refusal("site: line 2: the guard has to be a whole number of kHz, from 0 to 10^18")
    write_file("site", "")
    expect run_command("site {band_options} -o map.ppm") == refusal("site: no carriers are listed")
  })
}

test "a list of just comments and blank lines is refused" with scenarios {
  with_tool(() => check_refused("# nothing here yet\n\n", one_pair, "no carriers are listed"))
}

test "a name can't replace the guard, come first or hide a carrier" with scenarios {
  with_tool(() => {
    check_refused(
      "152480 50 paging\n153890 fire\n",
      one_pair,
      "line 2: the guard has to be a whole number of kHz, from 0 to 10^18",
    )
    check_refused(
      "152480 50 paging\n\nfire 153890 25\n",
      one_pair,
      "line 3: the frequency has to be a whole number of kHz, from 1 to 10^18",
    )
    check_refused(
      "152480 50 paging\u{2028}153200 25 fire\n",
      one_pair,
      "line 1: the line has an unusual kind of line break, which could hide a carrier",
    )
  })
}

test "two lines that run together are refused" with scenarios {
  with_tool(() => {
    check_refused(
      "# two lists, joined\n152480 50 paging153890 25 fire\n",
      on_fire,
      "line 2: {stray_number}",
    )
    check_refused("152480 50 153890 25\n", on_fire, "line 1: {stray_number}")
    check_refused("152480 50 paging153890 -0 fire\n", on_fire, "line 1: {stray_number}")
  })
}

test "-0 is a number in a name, on any line" with scenarios {
  with_tool(() => {
    list = "158730 25 police\n152480 50 paging153890 -0 fire\n"
    check_refused(list, one_pair, "line 2: {stray_number}")
  })
}

test "a spaced number or a unit is refused" with scenarios {
  with_tool(() => {
    check_refused(
      "152480 50 paging\n158730 25 channel 16\n153 890 25 fire\n",
      on_fire,
      "line 3: {stray_number}",
    )
    check_refused("153000 1 000\n", on_fire, "line 1: {stray_number}")
    check_refused(
      "153000 1 MHz\n",
      on_fire,
      "line 1: the name begins with a unit, but the guard has to be in kHz",
    )
  })
}

test "a name that has a NUL character is refused" with scenarios {
  with_tool(() => {
    list = "158730 25 police\n152480 50 paging{"\u{0}".repeat(11)}fire\n"
    check_refused(list, on_fire, "line 2: the name has a NUL character, as in a damaged file")
  })
}
