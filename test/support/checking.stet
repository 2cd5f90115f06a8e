// Has the checkers in test/viewer draw documents with librsvg.

import drawing { Drawing }
import exec

// Returns a line for check_colors.py. The pictures' documents go after the other arguments.
pub fn check(name: Str, arguments: [Text], pictures: [Drawing] = []) -> Text {
  documents = pictures.map(picture => picture.svg())
  one_line("{name}\t{(arguments + documents).join("\t")}")
}

pub fn one_line(text: Str) -> Text { text.replace("\n", "") + "\n" }

pub type Checker = colors | ink

// Gives the checker its lines, prints what it finds, and returns the script's exit code.
pub fn run_checks(checker: Checker, lines: Str) -> u8 {
  start = exec.Start { input_permit: exec.any_input() }
  result = match checker {
    :colors => exec.run("python3 test/viewer/check_colors.py", start, input: lines.bytes)
    :ink => exec.run("python3 test/viewer/check_ink.py", start, input: lines.bytes)
  }

  Console.print(result.unchecked_output.utf8_lossy() + result.error.utf8_lossy())
  if result.code() == 0 { 0 } else { 1 }
}
