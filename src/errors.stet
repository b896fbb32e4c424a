// Keeps standard error for the program's own messages. The runtime prints "Panic" and a call stack
// even for a panic that's handled, such as Python's death, and has no setting that stops it.
import exec { Exec }
import io
import net { Net }

// `stream` is none if standard error couldn't be opened, and so was left as it was.
pub type Errors { stream: net.ConnId? }

// From here on, nothing reaches standard error but what's reported to the result. So a caller has
// to isolate any work that may panic, and report the stop itself.
pub fn take_over() -> Errors {
  :ok(stream) = Exec.standard_stream(:error) else return Errors { stream: none }

  // Closing one copy puts /dev/null in the place of the descriptor that the runtime writes to.
  if Exec.standard_stream(:error) is :ok(spare) { Net.close(spare) }
  Errors { stream }
}

// Prints one line, and returns the exit code.
pub fn Errors.report(self, code: u8, line: LogLine) -> u8 {
  claim result == code

  stream = @stream else return io.report(code, line)
  _ = Net.write(stream, "{line}\n")
  code
}
