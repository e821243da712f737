// What the runner needs from a custodian, for one account.
import json { Json }
import ./moves { Held, Move }

// Names one request to make a move. `run` is random, so no two runs share a reference.
pub data Reference { run: Text, number: Int }
pub Reference is Json

pub Reference is Shown {
  fn text(self) -> Text { "{@run}-{@number}" }
}

// The runner's claims are about numbers, and the custodian sees only the text.
pub proof fn spells_each_number_differently(one: Reference, other: Reference) {
  claim if one.run == other.run and "{one}" == "{other}" { one.number == other.number }
}

// `pending` has the reference of each move that's accepted but not yet settled, whoever sent it.
// `read_at` is when the custodian's answer came.
pub data View { held: Held, pending: List<Text>, read_at: MonotonicTime }

pub type Status = confirmed | pending | rejected(Text)

// Why a read or a lookup got no usable answer. `turned_away` means that the custodian won't accept
// the token, or with 404 that it has no such account, so trying again won't help.
pub type ReadFailure = turned_away(status: Int) | other(why: Text)

// A provider does its own pacing, so any call may wait for as long as the custodian asks.
pub port Custodian {
  view() within forever -> seen(View) | failed(ReadFailure)

  // Makes at most one request. `read_at` is from the view that the move was chosen by, and if
  // that's too old when the request's turn comes, it makes none and returns `stale`. After that,
  // `throttled` or `refused` the move wasn't made, and after `in_doubt` it may have been, or may
  // yet be.
  send(reference: Reference, move: Move, read_at: MonotonicTime) within forever
    -> answered(Status) | stale | throttled | refused(Text) | in_doubt(Text)

  look_up(reference: Reference) within forever -> answered(Status) | unknown | failed(ReadFailure)
}
