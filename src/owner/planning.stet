// Starting each merge that's due. The module plans chooses its files and divides it into parts.
part of owners

fn Owner.plan_merges(edit self, now: Tick) {
  claim if @is_paused_just_if_crowded() { @is_merging_if_paused() }

  while plans.choose(@db.files, @reserved_files(), @pause_files) is some(plan) {
    @merges_planned += 1
    @outbox.events.push(:planned(Planned {
      merge: @merges_planned,
      input_ids: plan.inputs.map(file => file.id),
      output_level: plan.output_level,
      part_count: plan.ranges.size,
    }))

    @jobs.push(Job(@merges_planned, plan, now))
  }
}

fn Owner.reserved_files(self) -> Set<Int> {
  claim result.is_empty() or any job in @jobs { job.standing is :reserving }

  var reserved = Set<Int>()
  for job in @jobs {
    if job.standing is :reserving { reserved.extend(job.inputs.map(file => file.id)) }
  }

  reserved
}
