// Why a command failed, which decides its exit code, and what the user is told.
import cli

pub table Problem | exit_code: u8 {
  unsafe_job      | 1
  bad_input       | 2
  unfinished      | 3
}

pub data Failure { problem: Problem, message: Text }

pub fn unsafe_job(message: Str) -> Failure { Failure { problem: :unsafe_job, message } }
pub fn bad_input(message: Str) -> Failure { Failure { problem: :bad_input, message } }
pub fn unfinished(message: Str) -> Failure { Failure { problem: :unfinished, message } }

pub fn bad_book(file: cli.File, reason: Str) -> Failure {
  bad_input("the book {file} can't be used: {reason}")
}
