// Words each error and prints it. Every one is a Failure that leaves by `Errors.report`, apart from
// a command line that std's cli refuses, which it words and prints itself.
import exec { Exec }
import io
import net { Net }
import system
import tasks

// Why there's no sheet, or only part of one.
pub type Failure =
  | malformed_counts
  | count_past_search(digits: Text, limit: Int)
  | unreadable(io.Error)
  | unknown_charset(file: Text, charset: Text)
  | invalid_catalog(file: Text, line: Int, reason: Text)
  | search_unfinished
  | search_stopped
  | stopped(tasks.StopReport, place: tasks.StopDetails?)
  | unwritten(io.Error)

fn Failure.message(self) -> Text {
  match self {
    :malformed_counts => "--counts takes a list such as 1,12,1022, with no spaces or leading zeros"
    :count_past_search(digits, limit) =>
      "--counts has {digits}, but the search ends at {limit} (see --up-to)"
    :unreadable(error) => error.unquoted()
    :unknown_charset(file, charset) => "{file}: there's no charset named {charset}"
    :invalid_catalog(file, line, reason) => "{file}:{line}: {reason}"
    :search_unfinished => "Python didn't finish evaluating the rule"
    :search_stopped => "the rule couldn't be evaluated, because Python stopped"
    :stopped(report, some(place)) if not place.file.is_empty() =>
      "the sheet couldn't be made: {report} ({place.kind} at {place.file}:{place.line})"
    :stopped(report, _) => "the sheet couldn't be made: {report}"
    :unwritten(error) => "the sheet is incomplete: {error}"
  }
}

// `stream` is none if standard error couldn't be opened, and so was left as it was.
pub type Errors { stream: net.ConnId? }

// The runtime prints "Panic" and a call stack even for a panic that's handled, such as Python's
// death, and has no setting that stops it. So from here on, nothing reaches standard error but
// what's reported to the result. A caller has to isolate any work that may panic, and report the
// stop itself.
pub fn take_over() -> Errors {
  :ok(stream) = Exec.standard_stream(:error) else return Errors { stream: none }

  // Closing one copy puts /dev/null in the place of the descriptor that the runtime writes to.
  if Exec.standard_stream(:error) is :ok(spare) { Net.close(spare) }
  Errors { stream }
}

// Prints one line, and returns the exit code.
pub fn Errors.report(self, failure: Failure) -> u8 {
  claim result == 2

  line: LogLine = "plurals: {system.unquoted_line(failure.message())}"
  if @stream is some(stream) { _ = Net.write(stream, "{line}\n") } else { Log.line(line) }
  2
}
