// Shortens a build log on standard input to its start, its finish, and the lines around trouble.
import capture { Capture, Flag, Limits, Marker }
import fnv
import io

const limits = Limits { budget: 4000, head: 200, tail: 400, before: 2, after: 2 }
const warning_priority = 1
const error_priority = 2

// These are bytes. A longer line could be too heavy for the tail, or weigh down an error's window.
const longest_unflagged = 199
const kept_at_each_end = 98

fn has_letter_at(line: [u8], at: Int) -> Bool { line.get(at) is some(byte) and byte.is_letter() }

// Whether the line has the word, with no letter directly before or after it.
fn has_word(line: [u8], word: Str) -> Bool {
  var end = 0
  while line[end..].find_bytes(word) is some(offset) {
    start = end + offset
    end = start + word.size
    if not has_letter_at(line, start - 1) and not has_letter_at(line, end) { return true }
  }

  false
}

fn priority_of(line: Str) -> Int? {
  lowered = line.lower_ascii()
  if has_word(lowered, "error") {
    error_priority
  } else if has_word(lowered, "warning") {
    warning_priority
  } else {
    none
  }
}

// This is a hash, since a table of the lines that have been seen would grow with the log.
fn kind_of(line: [u8]) -> Int {
  Int.wrap(fnv.hash_64(line.filter(byte => not byte.is_digit())))
}

fn shortened(take line: Text) -> Text {
  if line.size <= longest_unflagged { return line }
  "{line.first_bytes(kept_at_each_end)}...{line.last_bytes(kept_at_each_end)}"
}

fn record(edit log: Capture<Text>, bytes: [u8]) {
  proved require log.limits() == limits
  claim log.limits() == limits

  // If the log ends here with an unflagged line, that line is kept, whatever came before.
  claim if priority_of(bytes.utf8_lossy()) is none {
    any kept in log.kept() { kept.position == (old log).appended() }
  }

  whole = bytes.utf8_lossy()
  priority = priority_of(whole)
  line = if priority is none { shortened(whole) } else { whole }
  kind = if priority is none { none } else { kind_of(bytes) }

  // Counting the line's ending gives even a blank line some weight.
  log.append(line, line.size + 1, priority, kind)
}

fn repeats_note(flags: [Flag], position: Int) -> Text {
  flag = flags.first_where(held => held.position == position) else return ""
  latest = flag.latest_repeat else return ""
  " ({flag.repeats.with_commas()} more, the last at line {latest + 1})"
}

fn trouble_note(marker: Marker) -> Text {
  highest = marker.highest_priority else return ""
  worst = if highest == error_priority { "error" } else { "warning" }
  " ({marker.flagged.with_commas()} flagged, worst: {worst})"
}

fn print(log: Capture<Text>) {
  flags = log.held_flags()
  for piece in log.pieces() {
    match piece {
      :kept(lines) => for line in lines {
        mark = if line.priority is none { " " } else { ">" }
        Console.print(
          "{mark} {line.position + 1}: {line.value}{repeats_note(flags, line.position)}"
        )
      }
      :elided(marker) => Console.print(
        "... {marker.count.with_noun("line", "lines")} left out{trouble_note(marker)}"
      )
    }
  }
}

fn main() {
  var log = Capture<Text>.new(limits)
  io.each_stdin_line(bytes => record(edit log, bytes))
  print(log)
}
