// All that the server saves, and the commands that change it.
import server/saved_state
import server/store
import ./book { Book }
import ./protocol { Command }

pub type State { pub readonly book: Book = Book.new() }

pub State is store.Tables

pub const database = saved_state.Database<State>.new()

pub State is saved_state.Stored {
  fn rules(_before: State, _after: State, edit _tx: saved_state.Tx) {}
}

pub fn State.run(edit self, command: Command) {
  match command {
    :list_lot(number, opening, reserve) => @book.list_lot(number, opening, reserve)
  }
}
