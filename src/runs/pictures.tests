// The picture that's saved, and the files that are left alone.
import server/scenarios { CommandResult, read_file, read_file_bytes, run_command, write_file }
import /src/main { band_options, one_pair, refusal, saved_pixels, with_tool }
import /src/model { model_grey }
import /src/palette { shade }

test "a PPM has a pixel for each pair, row by row" with scenarios {
  with_tool(() => {
    expect run_command("site {band_options} -o map.PPM").exit_code == 0

    // Orders 1 and 3, and the widest margin. Then order 1, a margin of 8 in 18, and order 5.
    expect saved_pixels("map.PPM", 3, 2)
      == ["ffe066", "ec5b38", "e6fff8", "ffe066", "1d95b8", "8a1c5c"]
  })
}

test "a name that ends in .svg gets a chart" with scenarios {
  with_tool(() => {
    expect run_command("site {band_options} -o map.svg").exit_code == 0
    chart = read_file("map.svg") else panic("it wasn't saved")
    expect chart.starts_with("<svg ") and chart.ends_with("</svg>\n")
  })
}

test "the chart marks the pairs that are printed" with scenarios {
  with_tool(() => {
    result = run_command("site --first 1100:1200:10 --second 1300:1400:10 --best 3 -o map.svg")
    ["1", f1, f2, margin] = result.stdout.lines()[8].words().list() else panic("no best pair")
    chart = read_file("map.svg") else panic("it wasn't saved")
    expect chart.contains(each(">f1 = {f1} kHz<", ">f2 = {f2} kHz<", ">Margin {margin} kHz<"))
    expect chart.contains(">The next 2<")
  })
}

test "the shades stay as they are, even if the widest margin's pair is grey" with scenarios {
  with_tool(() => {
    write_file("site", "1000 5\n1100 5\n")
    command = "site --first 1150:1200:50 --second 5000:5000:1 -o map.ppm"
    expect run_command("{command} --mixes 0").exit_code == 0
    expect saved_pixels("map.ppm", 2, 1) == [shade(45, 95).css()[1..], model_grey]
  })
}

test "two equal frequencies are grey" with scenarios {
  with_tool(() => {
    write_file("site", "152480 25\n153890 25\n")
    command = "site --first 155300:155300:1 --second 155300:160300:5000 -o map.ppm"
    expect run_command("{command} --mixes 12").exit_code == 0
    expect saved_pixels("map.ppm", 1, 2) == [model_grey, model_grey]
  })
}

test "the picture is saved even if no pair is clean, and replaces a file of its name"
    with scenarios {
  with_tool(() => {
    write_file("map.ppm", "an older picture, which is longer")
    expect run_command("site --first 1000:1000:1 --second 1020:1020:1 -o map.ppm").exit_code == 0
    expect saved_pixels("map.ppm", 1, 1) == ["ffe066"]
  })
}

test "a refused run leaves the files alone" with scenarios {
  with_tool(() => {
    expect run_command("site {band_options} -o map.png")
      == refusal("--out has to end in .svg or .ppm")
    expect read_file("map.png") is none

    write_file("site.ppm", "1000 2\n")
    expect run_command("site.ppm {band_options} -o ./site.ppm")
      == refusal("--out would overwrite the list of carriers")
    expect run_command("missing {band_options} -o site.ppm").exit_code == 2
    expect read_file("site.ppm") == "1000 2\n"
  })
}

test "a chart isn't saved over the list either" with scenarios {
  with_tool(() => {
    write_file("site.svg", "152480 50\n")
    expect run_command("site.svg {one_pair} -o ./site.svg")
      == refusal("--out would overwrite the list of carriers")
    expect read_file("site.svg") == "152480 50\n"
  })
}

test "a picture that can't be saved is an error" with scenarios {
  stderr = "clearance: the picture wasn't saved: nowhere/map.ppm: no such file or folder\n"
  with_tool(() => {
    expect run_command("site {band_options} -o nowhere/map.ppm")
      == CommandResult { exit_code: 3, stderr }

    write_file("site", "152480 50\n")
    expect run_command("site {one_pair} -o nowhere/map.ppm")
      == CommandResult { exit_code: 3, stderr }
    expect read_file_bytes("nowhere/map.ppm") is none
  })
}
