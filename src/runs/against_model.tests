// Runs on generated sites, compared with the slow model.
import server/scenarios { CommandResult, run_command }
import /src/main { saved_pixels, with_tool, write_site }
import /src/model { Run, model_candidates, model_colors, model_hit_lists, model_output }
import /src/samples { Few, FewCarriers, MixingSite, SmallBand, TinyBand, numbers_of }

fn check_against_model(run: Run) {
  mixes = run.mix_guard.map(guard => " --mixes {guard}") else ""
  command = "site --first {run.first} --second {run.second} --best {run.best_count}{mixes}"
  (width, height) = (model_candidates(run.first).size, model_candidates(run.second).size)
  stdout = model_output(run)

  with_tool(() => {
    write_site(run.carriers)
    expect run_command("{command} -o map.ppm") == CommandResult { stdout }
    expect saved_pixels("map.ppm", width, height) == model_colors(run)
    if run.mix_guard is not none {
      expect run_command("{command} --hits -o map.svg")
        == CommandResult { stdout: stdout + model_hit_lists(run) }
    }
  })
}

test "the output and the PPM match the model" (
  site: FewCarriers,
  first: SmallBand,
  second: SmallBand,
  runners_up: Few,
) with scenarios {
  check_against_model(Run {
    carriers: numbers_of(site),
    first: first.band(),
    second: second.band(),
    best_count: 1 + runners_up,
  })
}

test "with --mixes, the output and the PPM match the model" (
  site: MixingSite,
  guard: Few,
  first: SmallBand,
  second: SmallBand,
  runners_up: Few,
) with scenarios {
  check_against_model(Run {
    carriers: numbers_of(site),
    first: first.band(),
    second: second.band(),
    best_count: 1 + runners_up,
    mix_guard: guard,
  })
}

test "so do they where one band has the other's harmonics" (
  site: MixingSite,
  guard: Few,
  first: TinyBand,
  second: TinyBand,
) with scenarios {
  check_against_model(Run {
    carriers: numbers_of(site).map(((frequency, _)) => (frequency, 0)),
    first: first.band(),
    second: second.band(),
    best_count: 49,
    mix_guard: guard,
  })
}
