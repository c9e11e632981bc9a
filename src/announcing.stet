// Prints a line of news, and logs it if it may not reach its reader.
import io
import system
import tasks

// How long news may wait for its reader before it's logged too. That's well within main's `grace`.
const print_patience = 1s

pub fn print(line: Str) {
  // A raise has been made by now, so the user has to hear of it even if this write fails, or is
  // still waiting for its reader when the program is stopped.
  tasks.cancel_when(
    () => io.write_stdout("{line}\n"),
    () => {
      if tasks.sleep(print_patience) is :woke {
        log_news(line)
        _ = tasks.sleep(forever)
      }
    },
  ) catch e {
    log_news(line)
    fail e
  }
}

fn log_news(line: Str) { Log.line("timeleft: {system.unquoted_line(line)}") }
