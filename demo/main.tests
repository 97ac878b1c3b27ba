import random
import system { FakeLog, FakeStdin, FakeStdout }

// Runs the whole demo on this input, and expects it to succeed.
fn output_for(input: [u8]) -> Text {
  var stdout = FakeStdout.new()
  code = with Stdin = FakeStdin.new(input), Console = edit stdout, Log = FakeLog.new() { main() }
  expect code == 0
  stdout.out.utf8_lossy()
}

// Expects the log to be printed as just these spans of lines, first to last, and their markers.
fn expect_spans(lines: [Text], spans: [(Int, Int)]) -> List<Text> {
  printed = output_for(lines.join("\n")).lines().map(line => "{line}")
  expect printed.filter_map(line => line[2..].cut(':').0.to_int())
    == spans.flat_map(((first, last)) => List.filled_by(last - first + 1, at => first + at))
  printed
}

fn xs(count: Size) -> Text { "x".repeat(count) }

// Counts through "aaa", "aab" and so on, so that no two lines are of one kind.
fn name_at(index: Int) -> Text {
  [index / 676, index / 26 % 26, index % 26].map(letter => "{Char(u8(97 + letter))}").join("")
}

test "blank lines are kept like any other" {
  expect output_for("a\n\nwarning: b\n") == "  1: a\n  2: \n> 3: warning: b\n"
}

test "an empty log prints nothing" { expect output_for("") == "" }

test "a line that ends in CR LF is printed without the CR" {
  expect output_for("a\r\nerror: b\r\n") == "  1: a\n> 2: error: b\n"
}

test "a long log is cut down to its start, its error and as much of its finish as fits" {
  filler = "x".repeat(199)
  lines = List<Text>.filled_by(1000, at => if at == 499 { "error: no room" } else { filler })
  start_and_error: List<Text> = [
    "  1: x",
    "... 496 lines left out",
    "  498: x",
    "  499: x",
    "> 500: error: no room",
    "  501: x",
    "  502: x",
    "... 484 lines left out",
  ]

  finish = List<Text>.filled_by(14, at => "  {987 + at}: x")
  expect output_for(lines.join("\n")).replace(filler, "x")
    == "{(start_and_error + finish).join("\n")}\n"
}

test "a long command is kept with the error that it caused" {
  command = "cc {"-Wall ".repeat(80)}main.c"
  shown = "cc {"-Wall ".repeat(15)}-Wall...l {"-Wall ".repeat(15)}main.c"
  expect output_for("make\n{command}\nerror: no such file\n").lines()
    == ["  1: make", "  2: {shown}", "> 3: error: no such file"]
}

test "a log that's one long error is printed" {
  error = "error: {"x".repeat(3500)}"
  expect output_for("{error}\n").replace(error, "error") == "> 1: error\n"
}

test "a log that fits in the budget is printed whole" {
  line = "x".repeat(45)
  expect output_for("{line}\n".repeat(60)).replace(line, "x")
    == List<Text>.filled_by(60, at => "  {at + 1}: x\n").join("")
}

fn retry_line(number: Int) -> Text {
  match number {
    1000..=10950 if number % 50 == 0 => "error: retry {number} refused"
    12000 => "warning: slow disk"
    15000 => "error: disk full"
    else => "step {number}"
  }
}

fn steps(first: Int, last: Int) -> Text {
  List<Text>.filled_by(last - first + 1, at => "  {first + at}: step {first + at}").join("\n")
}

test "a flood of one error is printed once with its count, and hides no other trouble" {
  expected: List<Text> = [
    steps(1, 26),
    "... 971 lines left out",
    steps(998, 999),
    "> 1000: error: retry 1000 refused (199 more, the last at line 10950)",
    steps(1001, 1002),
    "... 10,995 lines left out (199 flagged, worst: error)",
    steps(11998, 11999),
    "> 12000: warning: slow disk",
    steps(12001, 12002),
    "... 2,995 lines left out",
    steps(14998, 14999),
    "> 15000: error: disk full",
    steps(15001, 15002),
    "... 4,670 lines left out",
    steps(19673, 20000),
  ]

  lines = List<Text>.filled_by(20_000, at => retry_line(at + 1))
  expect output_for(lines.join("\n")) == "{expected.join("\n")}\n"
}

test "counts have commas and line numbers don't, and a repeat that's kept has no count" {
  printed = output_for("warning: a\n".repeat(2000)).lines()
  expect printed[0] == "> 1: warning: a (1,999 more, the last at line 2000)"
  expect printed[1] == "> 2: warning: a"
  expect printed[18] == "... 1,637 lines left out (1,637 flagged, worst: warning)"
}

test "lines are of one kind only if they're the same without their digits" {
  expect output_for("error 404\nerror 5\n7error \nerror\nerror 0xf\n").lines() == [
    "> 1: error 404 (2 more, the last at line 3)",
    "> 2: error 5",
    "> 3: 7error ",
    "> 4: error",
    "> 5: error 0xf",
  ]
}

test "an error that's too long to keep is told of in its marker" {
  expect output_for("error: {"x".repeat(4000)}\n")
    == "... 1 line left out (1 flagged, worst: error)\n"
}

test "the repeat of an error that's too long to keep is only told of in the marker" {
  expect output_for("error: {xs(4000)}\n".repeat(2))
    == "... 2 lines left out (2 flagged, worst: error)\n"
}

test "commands with -Werror don't crowd out a build's only error" {
  var lines = List<Text>.filled_by(1000, at => "cc -Werror -c {name_at(at)}.c")
  lines.insert(500, "ERROR: out of memory")
  printed = expect_spans(lines, [(1, 10), (499, 503), (818, 1001)])
  expect printed.filter(line => line.starts_with(">") or line.contains("flagged"))
    == ["> 501: ERROR: out of memory"]
}

test "the whole word error flags a line, in any capitals" {
  line = each(
    "[ERROR] x",
    "error[E0308]",
    "make: *** Error 1",
    "Warning: an error",
    "strerror, then error",
    "cc -Wno-error",
  )
  expect priority_of(line) == error_priority
}

expect priority_of("WARNING: x [-Werror]") == warning_priority

test "part of a longer word flags nothing" {
  expect priority_of(each("0 errors", "no warnings", "ValueError: x")) is none
}

test "a color code ends in a letter, so it hides the word after it" {
  line = "\u{1b}[31merror\u{1b}[0m: no"
  expect output_for("{line}\n") == "  1: {line}\n"
}

const words: List<Text> = [
  "error", "warning", "errors", "Werror", "warnings", "zwarning", "errorwarning", "err", "or", "A",
]

// None has a letter from A to Z, though some are next to those in ASCII, or are other letters.
const separators: List<Text> = [" ", ": ", "-", "_", "7", "@", "[", "`", "\{", "é", "\t"]

// A line is made from its words, so the right answer takes no search.
test "a line is flagged for just the words that it's made of" {
  var rng = random.new(each(0..1000)), line = ""
  chosen = List<Text>.filled_by(rng.below(5), _ => words[rng.below(words.size)])
  for at, word in chosen {
    if at > 0 or rng.below(2) == 0 { line.add(separators[rng.below(separators.size)]) }
    for letter in word.chars {
      line.add(if rng.below(3) == 0 { "{letter}".upper_ascii() } else { "{letter}" })
    }
  }

  if rng.below(2) == 0 { line.add(separators[rng.below(separators.size)]) }
  worst = if chosen.has("error") {
    error_priority
  } else if chosen.has("warning") {
    warning_priority
  } else {
    none
  }

  expect priority_of(line) == worst
}

test "long ordinary lines don't cost the error before them its place" {
  lines = List<Text>.filled_by(5000, at => match at + 1 {
    500 => "error: first"
    2500 => "error: second"
    2501 | 2502 => xs(1700)
    else => "step {at + 1}"
  })

  printed = expect_spans(lines, [(1, 26), (498, 502), (2498, 2502), (4670, 5000)])
  expect printed.has("  {each(2501, 2502)}: {xs(98)}...{xs(98)}")
}

test "a flood of warnings doesn't cost a log its long last line" {
  lines = List<Text>.filled_by(1000, at => "warning: unused {name_at(at)}") + ["FAILED: {xs(392)}"]
  expect expect_spans(lines, [(1, 180), (991, 1001)]).last()
    == "  1001: FAILED: {xs(90)}...{xs(98)}"
}

test "a flood of warnings can cost a log a flagged last line of 400 bytes" {
  flood = List<Text>.filled_by(1000, at => "warning: unused {name_at(at)}\n").join("")
  line_1000 = "> 1000: warning: unused {name_at(999)}\n"
  expect output_for("{flood}warning: {xs(390)}\n").ends_with("\n> 1001: warning: {xs(390)}\n")
  expect output_for("{flood}warning: {xs(391)}\n")
    .ends_with("\n{line_1000}... 1 line left out (1 flagged, worst: warning)\n")
}

test "an unflagged line of more than 199 bytes is shortened, even if there's room for it" {
  expect output_for(xs(199)) == "  1: {xs(199)}\n"
  expect output_for(xs(200)) == "  1: {xs(98)}...{xs(98)}\n"
}

test "a character that a cut would split is dropped whole" {
  expect output_for("€".repeat(100)) == "  1: {"€".repeat(32)}...{"€".repeat(32)}\n"
}

test "a byte that isn't UTF-8 counts as the three that are printed for it" {
  expect output_for(List.filled(66, u8(0xff))) == "  1: {"\u{fffd}".repeat(66)}\n"
  expect output_for(List.filled(67, u8(0xff)))
    == "  1: {"\u{fffd}".repeat(32)}...{"\u{fffd}".repeat(32)}\n"
}

test "a line is flagged before it's shortened, and then it's printed whole" {
  line = "{xs(300)} {each("error", "warning")} {xs(300)}"
  expect output_for(line) == "> 1: {line}\n"
}

test "a cut that leaves just the word error flags nothing" {
  expect output_for("{xs(92)} errors{xs(200)}") == "  1: {xs(92)} error...{xs(98)}\n"
}

// Each of these lines weighs 196 with its ending, and 20 of them leave room for 80 more.
test "a shortened line weighs what's left of it, plus its ending" {
  lines = List<Text>.filled(20, "€".repeat(1000))
  _ = expect_spans(lines + [xs(79)], [(1, 21)])
  _ = expect_spans(lines + [xs(80)], [(1, 1), (3, 21)])
}

// Its size is near the limit for shortening, the tail's share, the windows' share or the budget.
fn drawn_line(edit rng: random.Rng) -> Text {
  size = [0, 20, 190, 390, 1700, 3390, 3990][rng.below(7)] + rng.below(20)
  filler = ["x", "é", "€", "😀"][rng.below(4)]
  "{xs(rng.below(4))}{filler.repeat(size / filler.size)}"
}

test "an unflagged last line is printed, whole or shortened, whatever came before" {
  var rng = random.new(each(0..200))
  earlier = List<Text>.filled_by(rng.below(300), at => match rng.below(20) {
    0 => drawn_line(edit rng)
    1 => "error: {drawn_line(edit rng)}"
    else => "warning: unused {name_at(at)}"
  })

  last = drawn_line(edit rng)
  shown = if last.size <= 199 { last } else { "{last.first_bytes(98)}...{last.last_bytes(98)}" }
  expect output_for("{(earlier + [last]).join("\n")}\n").lines().last()
    == "  {earlier.size + 1}: {shown}"
}

test "no ordinary lines, however long, cost a log any of its four short errors" {
  var rng = random.new(each(0..200))
  var lines = List<Text>.filled_by(rng.below(60), _ => drawn_line(edit rng))
  for at in 0..4 {
    lines.insert(rng.below(lines.size + 1), "error: {name_at(at)}")
  }

  expect output_for(lines.join("\n")).lines().count(line => line.starts_with(">")) == 4
}
