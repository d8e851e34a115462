// Follows "Using it" and "Feeds" in README.md, from a new program outside the project.
//
// The project's own programs have all of their rights, so only this shows what an importer gets.

import exec
import io
import ./support/checks { check }

const grants = "may use tasks, Clock"

// Runs a command that has to succeed, and returns its output.
fn run(command: exec.Command, folder: Path) -> Text {
  result = exec.run(command, exec.Start { folder })
  output = result.unchecked_output.utf8_lossy()
  if result.code() != 0 { io.print_error(output + result.error.utf8_lossy()) }
  check(result.code() == 0, "`{command.words().join(" ")}` succeeds")
  output
}

// Returns what's between `start` and the next `end`.
fn between(text: Str, start: Str, end: Str) -> Str? {
  (inside, after) = (try text.cut_text(start).1).cut_text(end)
  if after is none { none } else { inside }
}

fn add_package(program: Path, instructions: Str) {
  check(instructions.contains("`stet add DIR desk/groupfs`"), "README.md says how to add it")
  check(instructions.contains("`{grants}`"), "README.md gives the two grants")
  advice = run("stet add {exec.any_argument(io.real_path("."))} desk/groupfs", program)
  Console.print(advice)

  // A build only needs grants for the calls that it makes, but this advice covers all of them.
  asked = advice.split('`').filter(quoted => quoted.starts_with("may "))
  check(asked == ["may use Clock, tasks"], "it asks for tasks and the clock, and for nothing else")
  check(not advice.lower_ascii().contains("trust"), "it doesn't ask to be trusted")

  // The package's entry is the last thing in the file.
  io.append_lines("{program}/package.stet", "  {grants}\n")
}

// Builds `source` as the program's main file, runs it, and returns its output.
fn build_and_run(program: Path, source: Str) -> Text {
  io.save("{program}/src/main.stet", source)
  _ = run("stet build", program)
  built: Path = "{program}/tmp/main"
  run("{built}", program)
}

fn check_example(program: Path, instructions: Str) {
  example = between(instructions, "```stet\n", "```") else panic("README.md has no example")
  output = build_and_run(program, example)
  Console.print(output)
  report = output.strip_prefix("EURUSD 1.0842\n\n")
  check(report is not none, "the example prints its record and an empty line")
  check(report is some(text) and is_report(text.lines()), "the example ends with a report")
}

fn check_feed_example(program: Path, readme: Str) {
  section = between(readme, "## Feeds\n", "\n## ") else panic("README.md lost a section")
  example = between(section, "```stet\n", "```") else panic("README.md has no example of a feed")
  shown = between(section, "```text\n", "```") else panic("README.md doesn't show its output")
  check(build_and_run(program, example) == shown, "the example of a feed prints what's shown")
}

fn is_report(lines: [Str]) -> Bool {
  lines == ["No thread waited."]
    or (lines.size > 1
      and lines[0].words().list() == ["thread", "waited", "for", "times", "total", "longest"]
      and lines[1..].all(row => row.starts_with("capture ")))
}

fn check_cases(program: Path) {
  cases = io.read_text("importer/main.stet")
  Console.print(build_and_run(program, cases.replace("import groupfs", "import desk/groupfs")))
}

fn main() {
  _turn = io.lock("test/")  // The scripts take turns, since some of them time every core.
  readme = io.read_text("README.md")
  instructions = between(readme, "## Using it\n", "\n## ") else panic("README.md lost a section")
  io.with_temp_folder(folder => {
    _ = run("stet new desk tool empty", folder)
    program: Path = "{folder}/desk"
    add_package(program, instructions)
    check_example(program, instructions)
    check_feed_example(program, readme)
    check_cases(program)
  })
}
