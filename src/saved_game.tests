import codec
import ./diary { SavedBranch }
import ./history { Fork, History }
import ./land { Work }
import ./river { Band }
import ./samples { sample_river }

const here = Tile { column: 8, row: 9 }

fn path_at(column: land.Column, tick: Size) -> Work {
  Work { tool: :open_path, tile: Tile { column, row: 9 }, tick, replaced: :brush }
}

// Two branches. The first opens paths at ticks 0 and 20, and the second leaves it at 10.
fn sample_game() -> SavedGame {
  var history = History.new(sample_river())
  for work in [path_at(0, 0), path_at(1, 20), path_at(2, 10)] {
    history.seek(work.tick)
    history.shape(work.tool, work.tile)
    if work.tick > 0 { history.seek(30) }
  }

  SavedGame { diaries: [Diary.new(history)], river: 0, cursor: here }
}

fn sample_bytes(game: SavedGame) -> List<u8> { game.encode(fingerprint([sample_river()])) }

fn decode_for(source: River, contents: [u8]) -> SavedGame {
  decode(contents, [source], fingerprint([source]))
}

test "a game reads back as it was written" {
  expect decode_for(sample_river(), sample_bytes(sample_game())) == sample_game()
}

test "a saved game has the bytes that it always had, whatever its fields are now called" {
  var game = sample_game()
  game.diaries[0].branches[0].outcome = :fizzled
  version: Fingerprint = [7; 32]
  expect codec.hex(game.encode(version))
    == [
      "57686f2043726f737365732046697273740a07070707070707070707070707070707070707070707",
      "07070707070707070707831b24719139d1a103f26b3bb645dd181ea204241f08817bf779fa181ec0",
      "779ea204f30db25ff26b1da082df2775590009c0c2eb00c0379782df2775590109c0c2eb14c03797",
      "e0181ee0a204f30db25ff26b1da082df2775590009c0c2eb00c0379782df2775590209c0c2eb0ac0",
      "3797823016f26b000a010082df2775590809c62e2882",
    ].join("")
}

test "a file that's empty, or isn't a saved game, says which" {
  expect decode_for(sample_river(), "") fails Flaw.empty
  expect decode_for(sample_river(), "hello") fails Flaw.not_a_game
}

test "a file that's cut anywhere, added to or changed in any byte is refused" {
  (whole, version) = (sample_bytes(sample_game()), fingerprint([sample_river()]))
  expect decode(whole + [0], [sample_river()], version) fails Flaw.damaged
  for at in 1..whole.size {
    flaw = if at < signature.size { Flaw.not_a_game } else { Flaw.damaged }
    expect decode(whole[..at], [sample_river()], version) fails flaw
    for change in [u8(1), 0x80, 0xff] {
      var changed = copy whole
      changed[at] ^= change
      expect decode(changed, [sample_river()], version) fails flaw
    }
  }
}

test "a file from other rivers or herds is refused, but their words may change" {
  (usual, contents) = (sample_river(), sample_bytes(sample_game()))
  other = each(
    River { ..usual, seed: 2 },
    River { ..usual, budget: 11 },
    River { ..usual, plan: usual.plan.replace("5", "4") },
    River { ..usual, bands: [usual.bands[0], Band { ..usual.bands[1], size: 41 }] },
    River { ..usual, bands: [usual.bands[0], Band { ..usual.bands[1], most_timid: 60 }] },
    River {
      ..usual,
      bands: [usual.bands[0], Band { ..usual.bands[1], home: Tile { column: 9, row: 12 } }],
    },
  )

  expect decode_for(other, contents) fails Flaw.other_version
  expect decode_for(River { ..usual, name: "Ford", advice: "Wait." }, contents) == sample_game()
}

test "a forged file is refused if its work or its branches break the rules" {
  var game = sample_game()
  second = game.diaries[0].branches[1]
  game.diaries[0].branches[1] = each(
    SavedBranch {
      ..second,
      works: [path_at(0, 0)] + List.filled_by(10, at => path_at(at + 1, 10)),
    },
    SavedBranch { ..second, works: second.works + [path_at(2, 10)] },
    SavedBranch { ..second, works: second.works + [path_at(30, 10)] },
    SavedBranch { ..second, works: second.works + [Work { ..path_at(3, 10), replaced: :slope }] },
    SavedBranch { ..second, works: second.works + [path_at(3, 31)] },
    SavedBranch { ..second, works: second.works + [path_at(3, 20), path_at(4, 15)] },
    SavedBranch { ..second, works: second.works[1..] },
    SavedBranch { ..second, fork: Fork { parent: 1, tick: 10 } },
    SavedBranch { ..game.diaries[0].branches[0], fork: Fork { parent: 0, tick: 30 } },
  )

  expect decode_for(sample_river(), sample_bytes(game)) fails Flaw.not_a_game
}

test "any branch may be without a parent, and the first can't have one" {
  var game = sample_game()
  game.diaries[0].branches[1].fork = none
  loaded = decode_for(sample_river(), sample_bytes(game))
  expect Diary.new(loaded.diaries[0].relive(sample_river())) == game.diaries[0]

  game.diaries[0].branches[0].fork = Fork { parent: each(0, 1), tick: 0 }
  expect decode_for(sample_river(), sample_bytes(game)) fails Flaw.not_a_game
}

test "a forged file is refused if it looks at what isn't there" {
  game = sample_game()
  saved = game.diaries[0]
  forged = each(
    SavedGame { ..game, river: 1 },
    SavedGame { ..game, diaries: [saved, saved] },
    SavedGame { ..game, diaries: [Diary { ..saved, position: 2 }] },
    SavedGame { ..game, diaries: [Diary { ..saved, tick: 31 }] },
    SavedGame { ..game, diaries: [Diary { branches: [], position: 0, tick: 0 }] },
  )

  expect decode_for(sample_river(), sample_bytes(forged)) fails Flaw.not_a_game
}

test "a changed file with a new checksum is refused, or else is a day within the rules" (
  at: u8,
  byte: u8,
) {
  whole = sample_bytes(sample_game())
  start = signature.size + fingerprint_size
  var body = copy whole[..whole.size - checksum_size]
  body[start + at % (body.size - start)] = byte
  game = decode_for(sample_river(), sealed(body)) catch _ { return }
  history = game.diaries[0].relive(sample_river()) catch _ { return }
  expect Diary.new(history) == game.diaries[0]
  expect history.branches.all(
    branch => branch.latest.site.land.works.sum(work => work.tool.cost) <= 10
  )
}
