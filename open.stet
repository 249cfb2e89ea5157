// How a log that's being opened lays out its rings, and takes over the saved jobs where they lie.

part of genlog

// The last ring keeps this fraction of itself free to copy into, so a compaction takes at most this
// many syncs.
const reserve_fraction = 16

fn lay_out(ring_sizes: RingSizes, block_size: BlockSize) -> List<Ring> {
  claim result.size == ring_sizes.size
    and every index, each in result { each.size == ring_sizes[index] and each.is_synced() }
  claim every each in result { each.block_size == block_size }
  claim every job: JobId { footprint(result, 0, job) == 0 }
  claim if blocks_needed(ring_sizes) returns end { lie_apart(result, end) }

  var rings = List<Ring>(), first_block = anchors.count
  for generation, size in ring_sizes {
    invariant first_block == anchors.count + ring_sizes[..generation].sum(each => Int(each))
    invariant lie_apart(rings, first_block)

    reserve = if generation == ring_sizes.size - 1 { size.ceil_div(reserve_fraction) } else { 0 }
    rings.push(Ring(first_block, size, block_size, reserve))
    first_block += size
  }

  rings
}

// Makes the jobs open again, and returns their new handles.
fn reopen(
  take saved_jobs: List<SavedJob>,
  epoch: Int,
  edit jobs: Jobs,
  edit saves: Saves,
) -> List<Resumed> {
  proved require holds_just(jobs, []) and are_saves_whole(saves, jobs)
  claim holds_just(jobs, result) and are_saves_whole(saves, jobs)

  // Each job's latest save is all that it has, with the note that's listed.
  claim every each in result { is_at_its_save(each, jobs, saves) }

  var resumed = List<Resumed>()
  for job in take saved_jobs {
    invariant holds_just(jobs, resumed) and are_saves_whole(saves, jobs)
    invariant every each in resumed { is_at_its_save(each, jobs, saves) }

    id = jobs.resume(job.serial, job.name, take job.stream)
    saves.record(id, jobs.state(id).stream, job.note)
    resumed.push(Resumed { job: Job { epoch, id }, name: job.name, note: job.note })
  }

  resumed
}

// Gives each ring the blocks in which it holds the resumed jobs.
fn inherit(edit rings: List<Ring>, placed: placement.Rings, resumed: [Resumed]) {
  proved require every each in rings { each.is_synced() }
  claim lie_as(rings, old rings) and every each in rings { each.is_synced() }

  for generation, holdings in placed {
    blocks = holdings.map(holding => {
      spans = holding.parts.map(part => {
        Span { job: resumed[part.job].job.id, start: part.start, end: part.end }
      })

      Inherited { block: holding.block, spans }
    })

    rings[generation] = rings[generation].inheriting(blocks)
  }
}

// Panics unless the rings have each byte of the resumed jobs once, in order, and nothing else. The
// log's claims then hold without any about how the jobs were placed.
fn check_index(rings: [Ring], jobs: Jobs, resumed: [Resumed]) {
  proved require holds_just(jobs, resumed) and every each in rings { each.is_synced() }
  claim every job: JobId { footprint(rings, 0, job) <= logged_by(jobs, job).size }
  claim every byte: Byte { not is_needed(jobs, byte) or is_kept(rings, 0, byte) }

  var reached = Map<JobId, Size>()
  for generation, each in reverse rings {
    invariant every job: JobId {
      footprint(rings, generation, job) == (reached.get(job) else 0)
    }

    invariant every job: JobId { (reached.get(job) else 0) <= logged_by(jobs, job).size }
    invariant every byte: Byte {
      if 0 <= byte.at < (reached.get(byte.job) else 0) { is_kept(rings, 0, byte) }
    }

    for index, extent in each.extents {
      invariant every job: JobId {
        footprint(rings, generation + 1, job) + ring.bytes_of(each.extents[..index], job)
          == (reached.get(job) else 0)
      }

      invariant every job: JobId { (reached.get(job) else 0) <= logged_by(jobs, job).size }
      invariant every byte: Byte {
        if 0 <= byte.at < (reached.get(byte.job) else 0) { is_kept(rings, 0, byte) }
      }

      Span { job, start, end } = extent.span
      if start != (reached.get(job) else 0) or end > jobs.state(job).stream.size {
        panic("a resumed job's bytes are placed in order")
      }

      reached[job] = end
    }
  }

  for each in resumed {
    if reached.get(each.job.id) != jobs.state(each.job.id).stream.size {
      panic("all of a resumed job is placed")
    }
  }
}
