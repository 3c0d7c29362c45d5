// An owner's record of a merge that's under way.
import ./events { Installed }
import ./merges { Piece }
import ./messages { Tick }
import ./parts { Part }
import ./plans { Plan }
import ./tables { File }

pub data Job {
  id: Int,
  inputs: List<File>,
  output_level: Size,
  planned_at: Tick,
  parts: List<Part>,
}

pub fn Job.new(id: Int, take plan: Plan, now: Tick) -> Job {
  Job {
    id,
    inputs: plan.inputs,
    output_level: plan.output_level,
    planned_at: now,
    parts: plan.ranges.map(range => Part(range)),
  }
}

pub fn Job.is_finished(self) -> Bool { @parts.all(part => part.state is :done(_, _)) }

pub fn Job.pieces(self) -> List<Piece> {
  @parts.filter_map(part => if part.state is :done(_, piece) { piece } else { none })
}

pub fn Job.outcome(self) -> Installed {
  pieces = @pieces()
  outputs = pieces.flat_map(piece => piece.outputs)
  Installed {
    merge: @id,
    output_level: @output_level,
    workers: @parts.filter_map(part => if part.state is :done(worker, _) { worker } else { none }),
    files_in: @inputs.size,
    files_out: outputs.size,
    entries_in: plans.entry_count(@inputs),
    entries_out: outputs.sum(run => run.entries.size),
    markers_dropped: pieces.sum(piece => piece.dropped_markers.size),
  }
}
