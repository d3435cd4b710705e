// All that the server saves: the book, who may call, and what each caller last did.
import server/saved_state
import server/store
import ./book { Book }
import ./lot { Paddle }
import ./requests { Caller, Command, Stamp, Verdict }
import ./tokens { Credentials, TokenHash }

data Bidder { token: TokenHash }

// A caller's latest command, and how it turned out.
data Receipt { stamp: Stamp, verdict: Verdict }

pub type State {
  pub readonly book: Book = Book.new(),
  bidders: store.Table<Paddle, Bidder> = store.Table(),
  receipts: store.Table<Int, Receipt> = store.Table(),  // by Caller.key
}

pub State is store.Tables

pub const database = saved_state.Database<State>.new()

pub State is saved_state.Stored {
  fn rules(before: State, after: State, edit _tx: saved_state.Tx) {
    // Whatever code makes a change, the book that it saves keeps the rules in book_rules.stet.
    proved require if before.book.is_valid() { after.book.is_valid() }
  }
}

pub proof fn new_state_is_valid() { claim State {}.book.is_valid() }

pub fn State.recognizes(self, caller: Caller, credentials: Credentials) -> Bool {
  expected = match caller {
    :staff => credentials.staff
    :bidder(paddle) => @bidders.get(paddle)?.token else return false
  }

  tokens.matches(credentials.given, expected)
}

// Returns 0 before the caller's first command.
pub fn State.last_number(self, caller: Caller) -> Int {
  @receipts.get(caller.key())?.stamp.number else 0
}

// Runs a command, unless it's a copy or a later one has overtaken it. A copy of the latest command
// gets the same verdict again, since the first reply may have been lost. Returns none if the token
// isn't the caller's.
pub fn State.handle(
  edit self,
  credentials: Credentials,
  stamp: Stamp,
  command: Command,
) -> Verdict? {
  caller = command.caller()
  if not @recognizes(caller, credentials) { return none }
  if @receipts.get(caller.key()) is some(latest) and stamp.number <= latest.stamp.number {
    return if stamp == latest.stamp { latest.verdict } else { :stale }
  }

  // A refusal gets a receipt too, so that a late copy can't succeed once things have changed.
  var verdict = Verdict.ok
  @run(command) catch reason { verdict = :refused(reason) }
  @receipts.put(caller.key(), Receipt { stamp, verdict })
  verdict
}

fn State.run(edit self, command: Command) {
  match command {
    :list_lot(number, opening, reserve) => @book.list_lot(number, opening, reserve)
    :register(paddle, token) => @bidders.put(paddle, Bidder { token })
    :close => @book.close()
    :bid(paddle, number, maximum) => @book.bid(paddle, number, maximum)
    :link(paddle, group) => @book.link(paddle, group)
  }
}
