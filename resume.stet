// How a log that's being opened takes over the saved jobs, where they lie in the rings.

part of genlog

// Makes the jobs open again, and returns their new handles.
fn reopen(
  take saved: List<SavedJob>,
  epoch: Int,
  edit table: Jobs,
  edit roster: Saves,
) -> List<Resumed> {
  var resumed = List<Resumed>()
  for job in take saved {
    id = table.resume(job.serial, job.name, take job.stream)
    roster.record(id, table.entry(id).stream)
    resumed.push(Resumed { job: Job { epoch, id }, name: job.name, note: job.note })
  }

  resumed
}

// Gives each ring the blocks in which it holds the resumed jobs.
fn inherit(edit rings: List<Ring>, placed: placement.Rings, resumed: [Resumed]) {
  for generation, holdings in placed {
    blocks = holdings.map(holding => {
      spans = holding.parts.map(part => {
        Span { job: resumed[part.job].job.id, start: part.start, end: part.end }
      })

      Inherited { block: holding.block, spans }
    })

    rings[generation] = rings[generation].inheriting(blocks)
  }
}
