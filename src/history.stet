// The record of automatic moves. It only grows, so it's kept on disk.
import server/store
import ./appointment { Place }

pub type Cause = cancellation | rebooking | new_hours | request | closure | reopening
pub data Origin { cause: Cause, at: Moment }

// All the moves that follow from one event. Held time carries its chain, and each move passes that
// on to the time that it leaves.
pub data Chain { id: Text, origin: Origin }

pub data Move { citizen: Text, people: Int, from: Place, to: Place, at: Moment }

pub type MoveKey = (Text, Text)  // the chain's id, and the move's
pub data MoveIndexes { citizen: store.Index<(Text, Text)> }

pub MoveIndexes is store.Indexes<MoveKey, Move> {
  fn add_keys(edit self, key: MoveKey, move: Move) { @citizen.add((move.citizen, key.1)) }
}

pub type History {
  pub readonly chains: store.Table<Text, Origin, store.OnDisk> = store.Table(),
  pub readonly moves: store.Table<MoveKey, Move, store.OnDisk, MoveIndexes> = store.Table(),
}

pub History is store.Tables

pub fn History.new() -> History { History {} }

// A chain is saved with its moves, so one that moves nobody leaves no record. `id` has to sort
// after the ids of earlier moves.
pub fn History.record(edit self, chain: Chain, id: Str, take move: Move) {
  @chains.put(chain.id, chain.origin)
  @moves.insert((chain.id, id), move)
}

// The moves that this change has recorded, in order. `before` is the record as the change began.
pub fn History.moves_since(self, before: History) -> List<(Chain, Move)> {
  var added = List<(MoveKey, Move)>()
  _ = @moves.all_changes(before.moves, (key, _, saved) => {
    if saved is some(move) { added.push((key, move)) }
    true
  })

  added.sort_by(((key, _)) => key.1[..])
  added.map((((id, _), move)) => {
    (Chain { id, origin: @chains.get(id) else panic("a move is saved with its chain") }, move)
  })
}
