// How a run ends.
import system

// The runtime has the same code as `output_lost` for a panic.
pub table Ending | exit_code: u8 {
  success        | 0
  no_picture     | 1
  bad_input      | 2
  write_failed   | 3
  several_saved  | 4
  output_lost    | 101
}

// The ways that a run can fail. Each one holds the message for the user.
pub type Failure = no_picture(Text) | bad_input(Text) | write_failed(Text)

// Prints the message on standard error, with any control characters escaped.
pub fn Failure.report(self) -> Ending {
  (ending, message) = match self {
    :no_picture(message) => (Ending.no_picture, message)
    :bad_input(message) => (Ending.bad_input, message)
    :write_failed(message) => (Ending.write_failed, message)
  }

  Log.line("onepass: {system.unquoted_line(message)}")
  ending
}
