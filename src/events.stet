// What nodes tell whoever is watching them.
import ./messages { Ticket }
import ./parts { Worker }
import ./tables { Misfit }

pub data Planned { merge: Int, input_ids: List<Int>, output_level: Size, part_count: Size }

pub data Installed {
  merge: Int,
  output_level: Size,
  workers: List<Worker>,  // One for each part.
  files_in: Size,
  files_out: Int,
  entries_in: Int,
  entries_out: Int,
  markers_dropped: Int,
}

pub type OwnerEvent =
  | planned(Planned)
  | assigned(Ticket, Worker)
  | installed(Installed)
  | merge_rejected(merge: Int, Misfit)
  | paused
  | resumed(ticks: Int)
