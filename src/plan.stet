// A project as its office describes it, once that's been read (reading.stet) and checked
// (draft.stet).
import ./network { Network }
import ./odds { Odds }

// A task's name and durations are at its number in the network. One that's done has just the weeks
// that it took.
pub data Plan {
  names: List<Text>,
  durations: List<Odds<Int>>,
  network: Network,
  deadline: Int?,
  speedups: List<Speedup>,
  budget: Price?,
} where names.size == network.size(), durations.size == network.size()

pub type Price = Decimal(2)

// For its price, a task gets these durations in place of its own. No price changes the past, so a
// speedup on a task that's done has none.
pub data Speedup { name: Text, task: Int, price: Price, durations: Odds<Int>? }

pub fn Speedup.is_on_done_task(self) -> Bool { @durations is none }
