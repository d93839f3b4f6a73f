// Reads the job from its file, and finds out later whether that has changed.
import cli
import io
import ./failure { Failure, bad_input, unfinished }
import ./job { Job }

pub fn read_job(file: cli.File) -> Job {
  claim if succeeds {
    any io.read(path, _) returned source {
      path == file.path() and Job.parse(source) returns job and identical(job, result)
    }
  }

  source = io.read(file.path()) catch e { fail bad_input("{e}") }
  Job.parse(source) catch e { fail bad_input("{file}: {e}") }
}

// Whether something other than a plain file is there, such as a pipe.
pub fn is_special_file(file: cli.File) -> Bool {
  found = io.stat(file.path()) catch e { fail bad_input("{e}") }
  found is some(stat) and stat.kind != :file
}

// The engineer may have changed the job while the crew was weighing.
pub fn check_job_again(file: cli.File, job: Job) {
  claim if fails { fails Failure { problem: :unfinished, .. } }
  claim if succeeds {
    io.stat(file.path()) returned none or any io.read(path, _) returned source {
      path == file.path() and Job.parse(source) returns current and current == job
    }
  }

  is_same = {
    found = io.stat(file.path()) else return
    found.kind is :file and Job.parse(io.read(file.path())) == job
  } catch e {
    fail unfinished("the job {file} changed during this run, and can't be used now: {e}")
  }

  if not is_same {
    fail unfinished("the job {file} changed during this run, so run it again")
  }
}
