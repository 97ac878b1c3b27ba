// Shortens a build log on standard input to its start, its finish, and the lines around trouble.
import capture { Capture, Limits }
import io

const limits = Limits { budget: 4000, head: 200, tail: 400, before: 2, after: 2 }

fn priority_of(line: Str) -> Int? {
  if line.contains("error") { 2 } else if line.contains("warning") { 1 } else { none }
}

fn print(log: Capture<Text>) {
  for piece in log.pieces() {
    match piece {
      :kept(lines) => for line in lines {
        mark = if line.priority is none { " " } else { ">" }
        Console.print("{mark} {line.position + 1}: {line.value}")
      }
      :elided(marker) => Console.print("... {marker.count.with_noun("line", "lines")} left out")
    }
  }
}

fn main() {
  var log = Capture<Text>.new(limits)
  io.each_stdin_line(bytes => {
    line = bytes.utf8_lossy()

    // Counting the line's ending gives even a blank line some weight.
    log.append(line, line.size + 1, priority_of(line))
  })

  print(log)
}
