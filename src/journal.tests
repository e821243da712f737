import system { FakeDisk }

with Fs, Disk, FileInfo, FileControl = FakeDisk.new()

test "each account's open move is there for the next run" {
  move = OpenMove { reference: Reference { run: "ab", number: 3 }, plan: "c0de", asset: "BOND" }
  with Journal = JournalFile.open("journal") {
    expect Journal.set_open_move("F-1", move) == :saved
    expect Journal.set_open_move("F-2", move) == :saved
    expect Journal.set_open_move("F-2", none) == :saved
  }

  with Journal = JournalFile.open("journal") {
    expect Journal.open_move("F-1") == move and Journal.open_move("F-2") is none
  }
}

test "a damaged journal isn't taken for an empty one" {
  io.save("journal", `{"open_moves":`)
  expect JournalFile.open("journal") fails json.Error { .. }
}

test "a wait of any length is there for the next run" {
  time = Moment.epoch() + each(1h, forever)
  with Journal = JournalFile.open("journal") { expect Journal.set_quiet_until(time) == :saved }
  with Journal = JournalFile.open("journal") { expect Journal.quiet_until() == time }
}
