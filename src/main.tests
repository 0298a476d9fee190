// The command line, the streams and the example, tested by running the real main on a simulated
// machine. What it prints is tested by subject in end_to_end/, with the helpers that come first
// here.
import server/scenarios { CommandResult, run_command, start_command }
import ./audit
import ./samples
import ./site_writer

pub const substation: [u8] = embed "../examples/substation.site"
pub const substation_route: [u8] = embed "../examples/substation.route"

// Runs the command on a machine where the file `site` has this text.
pub fn run_on_file(arguments: Str, text: Str) -> CommandResult {
  var ran = CommandResult {}
  scenarios.run(main, autostart: false, files: [("site", text)], () => {
    ran = run_command(arguments)
  })

  ran
}

pub fn run_on_stdin(arguments: Str, text: Str) -> CommandResult {
  var ran = CommandResult {}
  scenarios.run(main, autostart: false, () => { ran = run_command(arguments, input: text) })
  ran
}

pub fn expect_no_route(text: Str, heading: Str, reasons: [Str]) {
  listed = reasons.map(reason => "- {reason}.\n").join("")
  expect run_on_file("site", text)
    == CommandResult { exit_code: 3, stdout: "There's no safe route: {heading}.\n\n{listed}" }
}

// Returns the exit code and the output for a file's text, without the cost of a simulated machine.
// It fails if the file has a mistake.
pub fn quick_answer(text: Str, pairs: Bool = false, early: Bool = false) -> (u8, Text) {
  (exit, printed) = answer(site_file.parse(text), Options { file: none, pairs, early })
  (exit.code, printed)
}

// Returns the route or the refusal that's printed for the site, once that has been audited.
pub fn audited_plan(site: Site, style: Int) -> Text {
  text = site_writer.text_of(site, style)
  (code, printed) = quick_answer(text)
  audit.expect_right_plan(site_writer.numbered(site, text), code, printed)
  printed
}

// Drawn sites only test the cases that they reach, so each phrase has to be in some output. With
// `beside`, only the outputs that also have that count.
pub fn expect_phrases(outputs: [Text], phrases: [Str], beside: Str = "") {
  counted = outputs.filter(printed => printed.contains(beside))
  expect phrases.filter(phrase => not counted.any(printed => printed.contains(phrase))) == []
}

test "bad input exits with 2" with scenarios {
  text = "layout feeder v1\nfield voltage 0 u16le volts\nprogram meter"
  expect run_on_file("site", text) == CommandResult {
    exit_code: 2,
    stderr: "upgrade-order: line 3: program meter has no release\n",
  }

  expect run_on_file("x", text)
    == CommandResult { exit_code: 2, stderr: "upgrade-order: \"x\": no such file or folder\n" }
  expect run_on_file("--fast site", text).exit_code == 2
}

test "it reads standard input if no file is named" with scenarios {
  expect run_on_stdin(each("--pairs", "--pairs -"), "program a\nrelease 1")
    == CommandResult { stdout: "0 pairs of releases can't run together.\n" }
}

test "lost output exits with 4" with scenarios {
  scenarios.run(main, autostart: false, files: [("site", "program a\nrelease 1")], () => {
    process = start_command("--pairs site")
    process.close_output()
    expect process.wait_for_exit(1m) == 4
  })
}

test "the example needs a bridge, a one-way step and a stop" with scenarios {
  expect run_on_stdin("", substation.utf8_lossy())
    == CommandResult { exit_code: 1, stdout: substation_route.utf8_lossy() }
}

test "the command tells the truth about a drawn site" (seed: Int, style: Int) with scenarios {
  site = samples.careless_site(seed)
  listed = run_on_stdin("--pairs", site_writer.text_of(site, style))
  expect listed.exit_code == 0 and listed.stderr == ""
  audit.expect_every_pair(site, listed.stdout)

  planned = run_on_stdin("", site_writer.text_of(site, style))
  expect planned.stderr == ""
  audit.expect_right_plan(site, planned.exit_code, planned.stdout)
}
