// What a run leaves for the next one, in case it stops halfway. The custodian's view says what has
// been done, so this only holds what that view can't show.
import io
import json { Json }
import ./custodian { Reference }

// The latest move that was sent, which may still be on its way. `plan` is an approval code.
pub data OpenMove is Json { reference: Reference, plan: Text, asset: Text }

pub port Journal {
  open_move(account: Str) readonly -> OpenMove?
  set_open_move(account: Str, move: OpenMove?) keeps within forever -> saved | failed(Text)

  // The end of the latest wait that the custodian asked for.
  quiet_until() readonly -> Moment?
  set_quiet_until(time: Moment) keeps within forever -> saved | failed(Text)
}

data Saved { open_moves: Map<Text, OpenMove> = Map(), quiet_until: Moment? = none }
Saved is Json { is_saved = true }

// The caller has to keep other runs out for as long as it has one of these.
pub type JournalFile { path: Path, saved: Saved }

pub fn JournalFile.open(path: Path) -> JournalFile {
  contents = io.read(path) catch io.Error { reason: :missing, .. } {
    return JournalFile { path, saved: Saved {} }
  }

  JournalFile { path, saved: json.decode_saved<Saved>(contents) }
}

// The latest save went through, and wrote all that the journal now holds.
spec fn JournalFile.was_written(self) -> Bool {
  last io.save(path, contents, _) returned _ and path == @path and json.spells(contents, @saved)
}

pub JournalFile is Journal {
  fn open_move(self, account: Str) -> OpenMove? { @saved.open_moves.get(account) }

  fn set_open_move(edit self, account: Str, move: OpenMove?) -> Journal.set_open_move {
    claim @saved.open_moves.get(account) == move
    claim every other: Text {
      other == account or @saved.open_moves.get(other) == (old @saved).open_moves.get(other)
    }

    claim if result is :saved { @was_written() }

    if move is some(open) {
      @saved.open_moves[account] = open
    } else {
      _ = @saved.open_moves.swap_remove(account)
    }

    @save() catch e { return :failed("{e}") }
    :saved
  }

  fn quiet_until(self) -> Moment? { @saved.quiet_until }

  fn set_quiet_until(edit self, time: Moment) -> Journal.set_quiet_until {
    claim identical(@saved, Saved { ..old @saved, quiet_until: time })
    claim if result is :saved { @was_written() }

    @saved.quiet_until = time
    @save() catch e { return :failed("{e}") }
    :saved
  }
}

fn JournalFile.save(self) { io.save(@path, json.encode(@saved)) }
