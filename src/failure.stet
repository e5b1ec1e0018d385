// The ways that a run can fail, once its options have been read.

// Each case holds the message for the user.
pub type Failure = bad_input(Text) | write_failed(Text)

pub fn Failure.exit_code(self) -> u8 {
  match self {
    :bad_input(_) => 2
    :write_failed(_) => 1
  }
}

pub fn Failure.message(self) -> Str {
  match self {
    :bad_input(message) | :write_failed(message) => message
  }
}
