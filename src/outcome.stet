// How a command ends. README.md says what each exit code means.
pub table Outcome | exit_code: u8 {
  fine            | 0
  needs_attention | 1
  refused         | 2
  incomplete      | 3
}

// The command can't be carried out as it was given.
pub data Refusal { message: Text }
