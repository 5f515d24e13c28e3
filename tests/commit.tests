import track { Blocker, CommitError, Preview, Removal, RemovalError }
import ../demo/sample
import ./helpers { board, cell, run }

test "a commit lays the ghosts and returns their price" {
  var town = board(".│.")
  expect Preview(town, run((0, 0), (2, 0)), "road").commit(edit town) == 31
  expect sample.draw(town) == "╶┼╴"
}

test "a blocked run builds nothing" {
  var town = board(".#.")
  expect Preview(town, run((0, 0), (2, 0)), "road").commit(edit town) fails :blocked
  expect sample.draw(town) == ".#."
}

test "a preview can't be charged for twice" {
  var town = board("...")
  preview = Preview(town, run((0, 0), (2, 0)), "road")
  expect preview.commit(edit town) == 26
  expect preview.commit(edit town) fails :stale
}

test "of two players' previews that cross, the second has to be made again" {
  var town = board("... ... ...")
  across = Preview(town, run((0, 1), (2, 1)), "road")
  down = Preview(town, run((1, 0), (1, 2)), "road")
  _ = across.commit(edit town)
  expect down.commit(edit town) fails :stale
  expect sample.draw(town) == "...\n╶─╴\n..."
}

test "a change elsewhere doesn't spoil a preview" {
  var town = board("... ...")
  preview = Preview(town, run((0, 0), (2, 0)), "road")
  town.obstruct(cell((1, 1)))
  expect preview.commit(edit town) == 26
}

test "an edited preview is refused" {
  var town = board("...")
  preview = Preview(town, run((0, 0), (2, 0)), "road")
  expect Preview { ..preview, price: 0 }.commit(edit town) fails :stale
}

test "a removal can't be refunded twice" {
  var town = board("D──.│.→#")
  along = run((0, 0), (7, 0))
  removal = Removal(town, along, "road")
  expect removal.commit(edit town) == 20
  expect removal.commit(edit town) fails :stale

  again = Removal(town, along, "road")
  expect again.changes.is_empty() and again.commit(edit town) == 0
  expect sample.draw(town) == "D...│.→#"
}

test "a blocked removal takes nothing up" {
  var town = board("╶─╴")
  expect Removal(town, run((0, 0), (3, 0)), "road").commit(edit town) fails :blocked
  expect sample.draw(town) == "╶─╴"
}

test "a removal is stale once a line joins it, but not after a change elsewhere" {
  var town = board("╶─╴ ... ...")
  along = run((0, 0), (2, 0))
  first = Removal(town, along, "road")
  _ = Preview(town, run((1, 0), (1, 1)), "road").commit(edit town)
  expect first.commit(edit town) fails :stale

  second = Removal(town, along, "road")
  town.obstruct(cell((0, 2)))
  expect second.commit(edit town) == 26
  expect sample.draw(town) == ".╷.\n.╵.\n~.."
}

test "an edited removal is refused" {
  var town = board("╶─╴")
  removal = Removal(town, run((0, 0), (2, 0)), "road")
  expect Removal { ..removal, refund: 1000 }.commit(edit town) fails :stale
  expect sample.draw(town) == "╶─╴"
}

test "a refusal says why, in words that a player can read" {
  expect "{RemovalError.blocked}" == "something prevents removing this line"
  expect "{RemovalError.stale}" == "this preview no longer matches the board"
  expect "{CommitError.stale}" == "this preview no longer matches the board"
  expect Blocker.wrong_way.message == "flows the other way"
}
