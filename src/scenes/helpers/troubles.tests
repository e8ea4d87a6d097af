// The ways that the server runs out of room.
import runtime
import server/scenarios { set_disk_fault }

// What can keep the server from saving.
pub type Trouble = full_disk | failing_disk | full_memory

pub fn Trouble.begin(self) {
  match self {
    :full_disk => set_disk_fault(:full)
    :failing_disk => set_disk_fault(:error)
    :full_memory => runtime.simulate_memory_shortage(true)
  }
}

pub fn Trouble.end(self) {
  if self is :full_memory { runtime.simulate_memory_shortage(false) } else { set_disk_fault(:ok) }
}

// What makes the server drop a record.
pub type Squeeze = at_capacity | short_memory | restart

// Counts the warnings that a record which was still needed has been dropped.
pub fn capacity_warnings(since: scenarios.Checkpoint) -> Int {
  since.log_lines().count(line => line.contains("may never reach") and line.contains("--capacity"))
}
