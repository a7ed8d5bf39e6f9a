// How a command ends once it has saved all of its files.

pub type Outcome = done | report_lost

// Standard output is buffered, so only a flush shows that the report got out.
pub spec fn was_report_printed() -> Bool {
  Stdout.flush returned :done or Stderr.write returned :done
}

pub fn flush_report() -> Outcome {
  if Stdout.flush() is :done { :done } else { :report_lost }
}
