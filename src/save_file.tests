import system { FakeDisk }
import ./diary
import ./land { Column, Tile }
import ./samples { sample_river }

with Fs, Disk, FileInfo, FileControl = FakeDisk.new(), Tenancy = Tenant.new()

fn game_at(column: Column) -> SavedGame {
  SavedGame { diaries: [diary.blank], river: 0, cursor: Tile { column, row: 0 } }
}

fn file_at(path: Path) -> SaveFile { SaveFile.new(path, [sample_river()]) }

fn load(path: Path) -> SavedGame? { file_at(path).load([sample_river()]) }

// Loads the file as another game would, which then ends.
fn load_elsewhere(path: Path) -> SavedGame? {
  with Tenancy = Tenant.new() { load(path) }
}

test "a missing file is a new game, and what's saved is loaded by the next" {
  with Tenancy = Tenant.new() {
    expect load("game") is none
    file_at("game").save(game_at(1))
    file_at("game").save(game_at(2))
    file_at("game").leave()
  }

  expect io.list_names(".") == ["game"]
  expect load("game") == game_at(2)
}

test "a file in a missing folder, a folder, and a file that can't be read are refused" {
  io.make_folders("folder")
  io.save("secret", "")
  file_details.chmod("secret", 0)
  expect load("nowhere/game") fails Trouble.no_folder
  expect load("folder") fails Trouble.disk(:is_folder)
  expect load("secret") fails Trouble.disk(:denied)
}

test "a folder that can't be written loads, but doesn't save" {
  io.make_folders("d")
  io.save("d/game", game_at(1).encode(saved_game.fingerprint([sample_river()])))
  file_details.chmod("d", 0o555)
  expect load("d/game") == game_at(1)
  expect file_at("d/game").save(game_at(2)) fails Trouble.disk(:denied)
}

test "a file is in use by any name, saved or not, and the one beside it isn't" {
  file_details.make_symlink("game", "link")
  expect load("game") is none
  if each(false, true) { file_at("game").save(game_at(1)) }
  expect load_elsewhere("game") fails Trouble.in_use
  expect load_elsewhere("link") fails Trouble.in_use
  expect load_elsewhere("other") is none
}

test "a save through a link replaces the file that it leads to" {
  file_details.make_symlink("game", "link")
  expect load("link") is none
  for game in 0..2 {
    file_at("link").save(game_at(game))
    expect on_disk() == bytes_of(game)
  }
}

test "a game that's refused doesn't take the lock away as it leaves" {
  expect load("game") is none
  with Tenancy = Tenant.new() {
    expect load("game") fails Trouble.in_use
    file_at("game").leave()
  }

  expect load_elsewhere("game") fails Trouble.in_use
}

test "a file of the player's that has the lock's name is left alone" {
  io.save("game.lock", "mine")
  expect load("game") is none
  file_at("game").leave()
  expect io.read_text("game.lock") == "mine"
}

test "when its folder is made again, the next save takes the file back" {
  io.make_folders("d")
  expect load("d/game") is none
  io.remove_tree("d")
  expect file_at("d/game").save(game_at(1)) fails Trouble.no_folder
  io.make_folders("d")
  file_at("d/game").save(game_at(2))
  expect load_elsewhere("d/game") fails Trouble.in_use
}

test "a save never writes over what something else has put there" {
  expect load("game") is none
  file_at("game").save(game_at(1))
  another_games = game_at(9).encode(saved_game.fingerprint([sample_river()]))
  contents = each(List<u8>(), copy "hello".bytes, another_games)
  io.save("game", contents)
  expect file_at("game").save(game_at(2)) fails Trouble.replaced
  expect io.read("game") == contents
}

// There are few games, so that a copy is often of one that was saved, or that failed to be.
type FewGames = Int where 0 <= it < 3
type DiskStep = Int where 0 <= it < 8
type Happening = save(FewGames, failing: DiskStep?) | copy_in(FewGames) | remove

fn bytes_of(game: FewGames) -> List<u8> {
  game_at(game).encode(saved_game.fingerprint([sample_river()]))
}

fn on_disk() -> List<u8>? {
  io.read("game") catch io.Error { reason: :missing, .. } { none }
}

fn try_to_save(game: FewGames) -> Trouble? {
  file_at("game").save(game_at(game)) catch why { return why }
  none
}

// What's ours is found by watching the disk, and not by asking the game.
test "a save goes ahead just if the file is missing, or is what the game last loaded or put there" (
  first: FewGames?,
  happenings: List<Happening>,
) {
  if first is some(game) { io.save("game", bytes_of(game)) }
  _ = load("game")
  var ours = on_disk()
  for happening in happenings {
    before = on_disk()
    match happening {
      :copy_in(game) => io.save("game", bytes_of(game))
      :remove => io.remove("game")
      :save(game, failing) => {
        if failing is some(step) { Fs.failing_changes = [step] }
        why = try_to_save(game)
        Fs.failing_changes = []
        if before is not none and before != ours {
          expect why == :replaced and on_disk() == before
        } else {
          expect why is none or (failing is not none and why != :replaced)
          expect on_disk() == bytes_of(game) or (why is not none and on_disk() == before)
          if on_disk() != before { ours = on_disk() }
        }
      }
    }
  }
}

test "whichever step of a save fails, the file is whole, and the next save works" {
  expect load("game") is none
  file_at("game").save(game_at(1))
  Fs.failing_changes = [each(0..8)]
  is_saved = file_at("game").save(game_at(2)) succeeds
  Fs.failing_changes = []
  expect load("game") == game_at(2) or (not is_saved and load("game") == game_at(1))
  file_at("game").save(game_at(3))
  expect load("game") == game_at(3)
}

test "a failed save is no change, even if the file couldn't be read just after it" {
  expect load("game") is none
  file_at("game").save(game_at(1))
  Fs.failing_calls = [each(0..50), 0, 0, 0, 0, 0]
  _ = try_to_save(2)
  Fs.failing_calls = []
  expect try_to_save(0) is none and on_disk() == bytes_of(0)
}

test "a save that works after one that failed outlasts a power cut, even if its bytes are the same" {
  with Tenancy = Tenant.new() {
    file_at("game").save(game_at(1))
    Fs.failing_changes = [each(0..12)]
    _ = try_to_save(2)
    Fs.failing_changes = []
    file_at("game").save(game_at(2))
  }

  Disk.restart(each(0..10))
  expect load("game") == game_at(2)
}

test "whenever the power fails during a save, the file is the old game or the new" {
  with Tenancy = Tenant.new() {
    file_at("game").save(game_at(1))
    Disk.power_loss_after = each(0..8)
    file_at("game").save(game_at(2)) catch _ {}
  }

  Disk.restart(each(0..10))
  expect load("game") is some(game) and (game == game_at(1) or game == game_at(2))
}
