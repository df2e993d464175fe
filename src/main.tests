// Runs the real main on a simulated machine, for the tests in runs/.
import server/scenarios { CommandResult, read_file_bytes, write_file }
import ./model { Counts }
import ./ppm_reader { read_pixels }

pub const band_options = "--first 1000:1020:10 --second 1020:1030:10"
pub const one_pair = "--first 153200:153200:25 --second 160150:160150:25"
pub const three_carriers = "152480 50\n153890 25\n155340 25\n"

// The machine starts with a list named "site", which has one carrier, at 1000 with a guard of 2.
pub fn with_tool(scene: fn()) {
  scenarios.run(main, autostart: false, files: [("site", "1000 2\n")], scene)
}

pub fn write_site(carriers: [(Int, Int)]) {
  write_file("site", carriers.map(((frequency, guard)) => "{frequency} {guard}\n").join(""))
}

pub fn printed(counts: Counts, listing: Str) -> CommandResult {
  CommandResult { stdout: counts.followed_by(listing) }
}

// All that --hits prints for a plane of one grey pair, given its row in the table and its list.
pub fn one_pair_result(row: Str, hits: Str) -> CommandResult {
  heading = "Best  f1 kHz  f2 kHz  Margin kHz  Two-signal  Three-signal"
  printed(Counts { clean: 1, grey: 1, no_hit: 0 }, "{heading}\n{row}\n\n{hits}")
}

pub fn refusal(message: Str) -> CommandResult {
  CommandResult { exit_code: 2, stderr: "clearance: {message}\n" }
}

pub fn saved_pixels(name: Str, width: Int, height: Int) -> List<Text> {
  image = read_file_bytes(name) else panic("it wasn't saved")
  read_pixels(image, width, height)
}
