// The record of automatic moves. It only grows, so it's kept on disk.
import server/store
import ./appointment { Place }

pub type Cause = cancellation | rebooking | new_hours | request | closure | reopening
pub data Origin { cause: Cause, at: Moment }

// All the moves that follow from one event. Held time carries its chain, and each move passes that
// on to the time that it leaves.
pub data Chain { id: Text, origin: Origin }

pub data Move { citizen: Text, people: Int, from: Place, to: Place, at: Moment }

pub type MoveKey = (Text, Text)  // the chain's id, and the move's
pub data MoveIndexes { citizen: store.Index<(Text, Text)> }

pub MoveIndexes is store.Indexes<MoveKey, Move> {
  fn add_keys(edit self, key: MoveKey, move: Move) { @citizen.add((move.citizen, key.1)) }
}

pub type History {
  pub readonly chains: store.Table<Text, Origin, store.OnDisk> = store.Table(),
  pub readonly moves: store.Table<MoveKey, Move, store.OnDisk, MoveIndexes> = store.Table(),
}

pub History is store.Tables

pub fn History.new() -> History { History {} }

// A chain is saved with its moves, so one that moves nobody leaves no record. `id` has to sort
// after the ids of earlier moves.
pub fn History.record(edit self, chain: Chain, id: Str, take move: Move) {
  @chains.put(chain.id, chain.origin)
  @moves.insert((chain.id, id), move)
}

pub fn History.last_move_of(self, citizen: Str) -> Move? {
  @moves.all_by(it => it.citizen).under(citizen).reversed().limit(1).values().first()
}
