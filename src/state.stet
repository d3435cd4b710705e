// All that the server saves, and the commands that change it.
import server/saved_state
import server/store
import ./book { Book }
import ./requests { Command, Stamp, Verdict }

// A caller's latest command, and how it turned out.
data Receipt { stamp: Stamp, verdict: Verdict }

pub type State { pub readonly book: Book = Book.new(), staff_receipt: Receipt? = none }

pub State is store.Tables

pub const database = saved_state.Database<State>.new()

pub State is saved_state.Stored {
  fn rules(_before: State, _after: State, edit _tx: saved_state.Tx) {}
}

// Returns 0 before the first command.
pub fn State.last_number(self) -> Int { @staff_receipt?.stamp.number else 0 }

// Runs a command, unless it's a copy or a later one has overtaken it. A copy of the latest command
// gets the same verdict again, since the first reply may have been lost.
pub fn State.handle(edit self, stamp: Stamp, command: Command) -> Verdict {
  if @staff_receipt is some(latest) and stamp.number <= latest.stamp.number {
    return if stamp == latest.stamp { latest.verdict } else { :stale }
  }

  @run(command)
  @staff_receipt = Receipt { stamp, verdict: :ok }
  :ok
}

fn State.run(edit self, command: Command) {
  match command {
    :list_lot(number, opening, reserve) => @book.list_lot(number, opening, reserve)
  }
}
