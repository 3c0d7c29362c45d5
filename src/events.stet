// What nodes tell whoever is watching them.
import ./messages { HelperId, Ticket }
import ./parts { Worker }
import ./tables { Misfit }

pub data Planned { merge: Int, input_ids: List<Int>, output_level: Size, part_count: Size }

pub data Installed {
  merge: Int,
  output_level: Size,
  workers: List<Worker>,  // One for each part.
  helper_ticks: Int,      // The time that helpers spent on the answers that were installed.
  files_in: Size,
  files_out: Int,
  entries_in: Int,
  entries_out: Int,
  markers_dropped: Int,
}

// Why one part's answer was turned away, without the table being asked.
pub table Unwanted | reason: Str {
  replaced         | "the helper had been replaced"
  repeated         | "it had already been received"
  merge_is_over    | "the merge was already over"
}

pub type OwnerEvent =
  | planned(Planned)
  | assigned(Ticket, Worker)
  | backed_up(Ticket, Worker)
  | helper_lost(Ticket, HelperId)
  | answer_rejected(Ticket, Worker, Unwanted)
  | overdue(merge: Int)
  | abandoned(merge: Int)
  | installed(Installed)
  | merge_rejected(merge: Int, Misfit)
  | paused(files: Int)
  | resumed(ticks: Int)
