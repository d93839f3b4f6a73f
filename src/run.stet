// A run with --cell, which has the crew weigh a job's panes and then prints the lift order.
import cli
import grants
import io
import reopen
import ./book { Book }
import ./book_checks { has_too_heavy, is_kept_in }
import ./book_file
import ./crew { Crew }
import ./ending
import ./failure { Failure, bad_book, bad_input, unfinished, unsafe_job }
import ./follower { Follower, Relays }
import ./job_file { check_job_again, is_special_file, read_job }
import ./last_checks { check_up_to_date }
import ./lifts
import ./load_cell { LoadCell, Session }
import ./options { Options }
import ./order
import ./plan { plan_lifts }
import ./receiver { find_obstacle }
import ./report { format_lifts }
import ./watch

pub fn run(options: Options, folder: cli.File) {
  // The library checks the gross load, which only it can see, against the job's range.
  claim before LoadCell.open(_, range) { last read_job returned job and range == job.cell_range }

  // The plan saves its weighings in the book that was named.
  claim before plan_lifts(_, _, book_path, _, _) { book_path == options.book?.path() }

  // The late panes are just those that were named, as they are for a status.
  claim before plan_lifts(_, _, _, _, late) { late == options.late }

  // Nothing is checked on paper, or weighed, until the panes to weigh again are out of the book.
  claim before plan_lifts(_, _, _, kept, _) {
    every name in options.again { not kept.entries.has(name) }
      and (options.again.is_empty() or book_file.remove_entries(_, options.again) returned _)
  }

  // Once anything may have been written in the book, the exit code isn't 2.
  claim if fails Failure { problem: :bad_input, .. } {
    book_file.open_book never returned _ and book_file.change_book never called
  }

  // Nothing is printed but the lifts that were planned for the job that was read.
  claim never uses Stdout except [io.write_stdout]
  claim before plan_lifts(job, _, _, _, _) {
    last read_job(options.job) returned read and identical(job, read)
  }

  claim before io.write_stdout(text) {
    io.write_stdout never called
      and last plan_lifts returned planned
      and text == format_lifts(planned).bytes
  }

  // Unless it came from a pipe, that job's file was checked against it after the last prompt.
  claim before io.write_stdout(_) {
    is_special_file(options.job) returned true or after plan_lifts(job, _, _, _, _) returned _ {
      any check_job_again(file, checked) returned _ {
        file == options.job and identical(checked, job)
      }
    }
  }

  // With a book, each of those lifts was found in it after the last prompt, and no overload was.
  claim before io.write_stdout(_) {
    options.book is none or after plan_lifts(job, _, _, _, _) returned planned {
      last last_checks.check_book_again returned book
        and not has_too_heavy(book, job, job.panes)
        and every lift in planned { is_kept_in(book, lift, job.cell_range) }
    }
  }

  claim succeeds == (io.write_stdout returned _)
  claim if io.write_stdout failed _ { fails Failure { problem: :unfinished, .. } }

  // A pipe can't be read twice, and opening one again could wait forever.
  file_to_read_again = if is_special_file(options.job) { none } else { some(options.job) }
  job = read_job(options.job)
  session = reopen.after_crash(() => Session.open(grants.readable(folder.path()), job.cell_range))

  check_folder(session, folder)
  options.check_panes(job)
  kept = if options.book is some(file) { prepare_book(file, options.again) } else { Book.empty() }

  planned = with Crew = crew.Terminal {},
      Relays = follower.Slot {},
      LoadCell = Follower { folder: folder.path() } {
    plan_lifts(job, session, options.book?.path(), kept, options.late) catch e {
      fail match e {
        order.Deadlock(_) | lifts.Overload(_) | ending.AboveRange(_) => unsafe_job("{e}")
        ending.Stopped(_) | book_file.NotSaved(_) | watch.Unreadable(_) => unfinished("{e}")
      }
    }
  }

  check_up_to_date(job, planned, file_to_read_again, options.book)
  io.write_stdout(format_lifts(planned)) catch e {
    fail unfinished("the lift order wasn't printed in full: {e}")
  }
}

// A folder that can't be read would otherwise only show once the crew had hung the first rigging.
fn check_folder(session: Session, folder: cli.File) {
  found = io.stat(folder.path()) catch e { fail bad_input("{e}") }
  if found?.kind != :folder { fail bad_input("{folder}: no such folder") }

  // A crash of the library says nothing about the folder, and mustn't end the run.
  obstacle = find_obstacle(session, folder.path()) else return
  if obstacle is not :no_library {
    fail bad_input("{folder}: {obstacle.message}. {obstacle.remedy}")
  }
}

// Returns the book's entries, but for those of the panes that are to be weighed again.
fn prepare_book(file: cli.File, again: [Text]) -> Book {
  claim if succeeds {
    every name in again { not result.entries.has(name) }
  }

  var kept = book_file.open_book(file.path()) catch e { fail bad_book(file, "{e}") }
  if again.is_empty() { return kept }

  book_file.remove_entries(file.path(), again) catch e {
    fail unfinished("the book may still hold {again.join(", ")}: {e}")
  }

  kept.forget(again)
  kept
}
