// Remembers when each folder's rename began, so that the files that arrive late join its event.
import ../copies { Night }
import ./layout { Layout }

// A night on which more files arrived, of a folder's rename that had begun before.
pub data LateArrival { night: Night, from: Text, to: Text }

// The night that each slow rename began, by its late arrivals.
pub type SlowRenames = Map<LateArrival, Night>

pub type Spans {
  // The night that each rename began, by its old and new folder, until the old one reappears.
  open: Map<(Text, Text), Night> = Map(),
  pub readonly slow_renames: SlowRenames = Map(),
}

pub fn Spans.new() -> Spans { Spans {} }

pub fn Spans.is_open(self, from: Text, to: Text) -> Bool { @open.has((from, to)) }

// Takes the folders' renames that tonight shows.
pub fn Spans.add(edit self, night: Night, renames: Set<(Text, Text)>, tonight: Layout) {
  @open.retain(((from, to), _) => tonight.is_vacated(from, to))
  for (from, to) in renames {
    began = @open.get_or_insert((from, to), night)
    if began < night { @slow_renames[LateArrival { night, from, to }] = began }
  }
}
