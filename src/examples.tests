// The example job, for the other modules' tests.
const example_file: [u8] = embed "../example/job.json"

pub fn job_text() -> Text { example_file.utf8() else panic("the example is UTF-8") }

pub fn job_text_with(original: Str, changed: Str) -> Text {
  expect job_text().count(original) == 1
  job_text().replace(original, changed)
}
