// Puts each event in words. Nodes and parts are shown numbered from 1.
import ./clusters { Event }
import ./events { Installed, OwnerEvent }
import ./machines { Trouble }
import ./messages { HelperId, OwnerId, Tick, Ticket }
import ./parts { Worker }

pub const heading = "  tick  node       event"

pub fn line(now: Tick, event: Event) -> Text {
  (node, what) = match event {
    :owner(id, happened) => (owner_name(id), owner_event(happened))
    :helper(id, trouble) => (helper_name(id), helper_trouble(trouble))
  }

  tick = "{now}"
  "{tick.pad_start(6)}  {node.pad_end(9)}  {what}"
}

pub fn is_routine(event: Event) -> Bool { event is :owner(_, :planned(_) | :assigned(_, _)) }

pub fn owner_name(id: OwnerId) -> Text { "owner {Int(id) + 1}" }

fn helper_name(id: HelperId) -> Text { "helper {Int(id) + 1}" }

fn worker_name(worker: Worker) -> Text {
  match worker {
    :owner => "itself"
    :helper(id) => helper_name(id)
  }
}

fn part_name(ticket: Ticket) -> Text { "merge {ticket.merge} part {ticket.part + 1}" }

fn counted(count: Int, noun: Str) -> Text {
  if count == 1 { "1 {noun}" } else { "{count} {noun}s" }
}

fn owner_event(event: OwnerEvent) -> Text {
  match event {
    :planned(plan) => {
      ids = plan.input_ids.map(id => "#{id}").join(" ")
      "planned merge {plan.merge} into level {plan.output_level}, in {counted(plan.part_count, "part")}: {ids}"
    }
    :assigned(ticket, worker) => "gave {part_name(ticket)} to {worker_name(worker)}"
    :backed_up(ticket, worker) => "backed up {part_name(ticket)} on {worker_name(worker)}"
    :helper_lost(ticket, id) =>
      "took {part_name(ticket)} back from {helper_name(id)}, having heard nothing of it"
    :answer_rejected(ticket, worker, why) =>
      "REJECTED {part_name(ticket)} from {worker_name(worker)}: {why.reason}"
    :overdue(merge) => "released the inputs of merge {merge}, which is overdue"
    :abandoned(merge) => "abandoned merge {merge}: another merge has replaced its inputs"
    :installed(merge) => installed(merge)
    :merge_rejected(merge, misfit) => "REJECTED merge {merge}: {misfit.reason}"
    :paused(files) => "PAUSED writers: level 0 has {counted(files, "file")}"
    :resumed(ticks) => "resumed writers after {counted(ticks, "tick")}"
  }
}

fn installed(merge: Installed) -> Text {
  var text = "installed merge {merge.merge} in level {merge.output_level}: "
  text += counted(merge.workers.size, "part")
  own_parts = merge.workers.count(worker => worker is :owner)
  if own_parts > 0 { text += " ({own_parts} by itself)" }
  text += ", {merge.files_in} -> {merge.files_out} files, {merge.entries_in} -> {merge.entries_out} entries"
  if merge.markers_dropped > 0 {
    text += ", {counted(merge.markers_dropped, "marker")} dropped"
  }

  text
}

fn helper_trouble(trouble: Trouble) -> Text {
  match trouble.fault {
    :crash => "crashed, and is down until tick {trouble.until}"
    :freeze => "stalled in silence until tick {trouble.until}"
    :hang => "stalled until tick {trouble.until}, but still sends heartbeats"
  }
}
