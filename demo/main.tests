import system { FakeLog, FakeStdin, FakeStdout }

fn shortened(input: [u8]) -> Text {
  var stdout = FakeStdout.new()
  code = with Stdin = FakeStdin.new(input), Console = edit stdout, Log = FakeLog.new() { main() }
  expect code == 0
  stdout.out.utf8_lossy()
}

test "blank lines are kept like any other" {
  expect shortened("a\n\nwarning: b\n") == "  1: a\n  2: \n> 3: warning: b\n"
}

test "a long log is cut down to its start, its error and as much of its finish as fits" {
  filler = "x".repeat(199)
  lines = List<Text>.filled_by(1000, at => if at == 499 { "error: no room" } else { filler })
  start_and_error: List<Text> = [
    "  1: x",
    "... 496 lines left out",
    "  498: x",
    "  499: x",
    "> 500: error: no room",
    "  501: x",
    "  502: x",
    "... 484 lines left out",
  ]

  finish = List<Text>.filled_by(14, at => "  {987 + at}: x")
  expect shortened(lines.join("\n")).replace(filler, "x")
    == "{(start_and_error + finish).join("\n")}\n"
}

test "a long command is kept with the error that it caused" {
  command = "cc {"-Wall ".repeat(80)}main.c"
  expect shortened("make\n{command}\nerror: no such file\n").replace(command, "cc").lines()
    == ["  1: make", "  2: cc", "> 3: error: no such file"]
}

test "a log that's one long error is printed" {
  error = "error: {"x".repeat(3500)}"
  expect shortened("{error}\n").replace(error, "error") == "> 1: error\n"
}

test "a log that fits in the budget is printed whole" {
  line = "x".repeat(45)
  expect shortened("{line}\n".repeat(60)).replace(line, "x")
    == List<Text>.filled_by(60, at => "  {at + 1}: x\n").join("")
}
