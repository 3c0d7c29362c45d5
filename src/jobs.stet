// An owner's record of a merge that's under way.
import ./events { Installed }
import ./merges { Piece }
import ./messages { Tick, Ticket }
import ./parts { Part }
import ./plans { Plan }
import ./tables { File }
import ./work

// A helper can hang while its heartbeats go on. It isn't replaced, since it may be about to finish,
// but after this long its merge no longer holds up the rest of the table.
const overdue_ticks = 120

pub type Standing =
  | reserving  // No other merge may be planned with its inputs.
  | overdue    // Others may be, and the first to finish is the one that's installed.
  | outdated   // Another got there first, so no more of its parts are given out.

pub data Job {
  id: Int,
  inputs: List<File>,
  output_level: Size,
  planned_at: Tick,
  parts: List<Part>,
  standing: Standing = :reserving,
}

pub fn Job.new(id: Int, take plan: Plan, now: Tick) -> Job {
  claim result.id == id and result.keeps_to(old plan)

  parts = plan.ranges.map(range => Part(range, work.ticks_to_merge(plan.inputs, range)))
  Job { id, inputs: plan.inputs, output_level: plan.output_level, planned_at: now, parts }
}

pub spec fn Job.keeps_to(self, plan: Plan) -> Bool {
  @inputs == plan.inputs
    and @output_level == plan.output_level
    and @parts.size == plan.ranges.size
    and every at in 0..@parts.size { @parts[at].range == plan.ranges[at] }
}

pub spec fn Job.is_named_by(self, ticket: Ticket) -> Bool {
  @id == ticket.merge and ticket.part < @parts.size
}

// The ticket's attempt is live, and all of the other parts are done.
pub spec fn Job.awaits_only(self, ticket: Ticket) -> Bool {
  @is_named_by(ticket)
    and @parts[ticket.part].is_live(ticket.attempt)
    and every at in 0..@parts.size { at == ticket.part or @parts[at].answer is not none }
}

// The answer that each part has kept, with `last` for the part that has none.
pub spec fn Job.pieces_with(self, last: Piece) -> [Piece] {
  @parts.map(part => part.answer?.piece else last)
}

// Returns none if the ticket's merge is over.
pub fn part_for(under_way: [Job], ticket: Ticket) -> edit Part? {
  (try under_way.first_where(job => job.id == ticket.merge)).parts[ticket.part]
}

pub fn Job.is_finished(self) -> Bool { @parts.all(part => part.answer is not none) }

pub fn Job.has_stuck_helper(self, now: Tick) -> Bool {
  @parts.any(part => {
    part.leases.any(lease => lease.worker is :helper(_) and now - lease.started > overdue_ticks)
  })
}

// Whether the other merge is an overdue try at moving some of the same files to the same level.
pub fn Job.stands_in_for(self, earlier: Job) -> Bool {
  earlier.id < @id
    and earlier.standing is :overdue
    and earlier.output_level == @output_level
    and earlier.inputs.any(theirs => @inputs.any(ours => ours.id == theirs.id))
}

// An outdated merge whose parts are all out is left for the table to reject when they return.
pub fn Job.should_be_abandoned(self) -> Bool {
  @standing is :outdated and @parts.any(part => part.is_waiting())
}

pub fn Job.pieces(self) -> List<Piece> {
  claim if @is_finished() {
    result.size == @parts.size
      and every at in 0..@parts.size { @parts[at].answer?.piece == result[at] }
  }

  @parts.filter_map(part => part.answer?.piece)
}

pub fn Job.outcome(self) -> Installed {
  pieces = @pieces()
  outputs = pieces.flat_map(piece => piece.outputs)
  Installed {
    merge: @id,
    output_level: @output_level,
    workers: @parts.filter_map(part => part.answer?.lease.worker),
    helper_ticks: @parts.sum(part => if part.answer?.lease.worker is some(:helper(_)) {
      part.merge_ticks
    } else {
      0
    }),
    files_in: @inputs.size,
    files_out: outputs.size,
    entries_in: plans.entry_count(@inputs),
    entries_out: outputs.sum(run => run.entries.size),
    markers_dropped: pieces.sum(piece => piece.dropped_markers.size),
  }
}
