// All that the program prints. Names come from the map, so control characters are escaped.
import io
import printf
import ./problem { Problem }

pub fn progress(name: Str, line: Str) {
  Console.print(printf.replace_control_chars("{name}: {line}"))
}

pub fn failure(problem: Problem) {
  io.print_error(printf.replace_control_chars("retoken: {problem.message}"))
  for line in problem.details { io.print_error(printf.replace_control_chars(line)) }
}

pub fn failure_of(name: Str, problem: Problem) {
  failure(Problem { ..problem, message: "{name}: {problem.message}" })
}
