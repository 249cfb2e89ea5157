// The jobs and changes that several files of tests use.

import ../genlog { Job, Log }

pub fn filler(size: Size) -> List<u8> { List.filled(size, u8('.')) }

// Returns a change of this size that starts with a label.
pub fn change(label: Str, size: Size) -> List<u8> { label.pad_end(size).into_bytes() }

// Returns changes that start with a label and a number.
pub fn changes(label: Str, count: Size, size: Size = 1000) -> List<List<u8>> {
  List.filled_by(count, number => change("{label} {number}", size))
}

// Runs short jobs, each of which commits 60 bytes to "u".
pub fn update(edit log: Log, count: Int) {
  for _ in 0..count {
    job = log.begin("update")
    log.append(job, "u", change("", 60))
    log.commit(job)
  }
}

// Begins a job that appends these changes, and saves with the note "s".
pub fn saved_job(edit log: Log, name: Str, key: Str = "k", logged: [List<u8>] = [['1']]) -> Job {
  job = log.begin(name)
  for body in logged { log.append(job, key, body) }
  log.save(job, "s")
  job
}

// Returns "name=note" for each resumed job.
pub fn listed(log: Log) -> Text {
  log.resumed().map(each => "{each.name}={each.note.utf8_lossy()}").join(" ")
}
