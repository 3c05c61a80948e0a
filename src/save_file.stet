// The file that holds the saved game. One running game has the use of it at a time.
//
// A save puts a new file at that name, so the lock is on an empty file beside it.
import file_details
import io
import sha256
import system { FsError }
import ./river { River }
import ./saved_game { Fingerprint, Flaw, SavedGame }

// Why the game can't be loaded or saved.
pub type Trouble = no_folder | in_use | replaced | flawed(Flaw) | disk(FsError)

pub fn Trouble.reason(self) -> Text {
  match self {
    :no_folder => "its folder is missing"
    :in_use => "it's in use by another game"
    :replaced => "something else has changed it"
    :flawed(flaw) => flaw.reason
    :disk(problem) => "{problem}"
  }
}

fn trouble(failure: io.Error) -> Trouble {
  if failure.reason is :missing | :not_folder { :no_folder } else { :disk(failure.reason) }
}

// What this game has of the file. It's kept out of the app's state, which a panic would roll back.
pub shared port Tenancy = Tenant { keep_lock, has_lock, remember, attempt, settle, is_ours }

data Lock { file: io.File, identity: io.Stat }

type Digest = [u8; 32]

// `ours` is what this game last loaded or put there. A save that fails may still have replaced the
// file, so its bytes are `attempted` until the file is next read.
pub type Tenant { lock: Lock? = none, ours: Digest? = none, attempted: Digest? = none }

pub fn Tenant.new() -> Tenant { Tenant {} }

pub fn Tenant.keep_lock(edit self, take file: io.File, identity: io.Stat) {
  @lock = Lock { file, identity }
}

pub fn Tenant.has_lock(self, identity: io.Stat) -> Bool {
  @lock is some(held) and held.identity.is_same_file(identity)
}

pub fn Tenant.remember(edit self, contents: [u8]) {
  (@ours, @attempted) = (sha256.sha256(contents), none)
}

pub fn Tenant.attempt(edit self, contents: [u8]) { @attempted = sha256.sha256(contents) }

// Learns from what's in the file whether a failed save had replaced it.
pub fn Tenant.settle(edit self, found: [u8]?) {
  if found is some(contents) and @attempted == sha256.sha256(contents) { @ours = @attempted }
  @attempted = none
}

pub fn Tenant.is_ours(self, contents: [u8]) -> Bool { @ours == sha256.sha256(contents) }

pub type SaveFile { pub readonly path: Path, version: Fingerprint }

pub fn SaveFile.new(path: Path, rivers: [River]) -> SaveFile {
  SaveFile { path, version: saved_game.fingerprint(rivers) }
}

// Takes the file for this game, and reads it. Returns none if nothing is saved yet.
pub fn SaveFile.load(self, rivers: [River]) -> SavedGame? {
  // A folder that can't be written doesn't stop the game. Each save tries for the lock again.
  @lock() catch e {
    if e is not :disk(_) { fail e }
  }

  contents = try @contents()
  game = saved_game.decode(contents, rivers, @version) catch flaw { fail Trouble.flawed(flaw) }
  Tenancy.remember(contents)
  game
}

// The file is replaced whole, or not at all.
pub fn SaveFile.save(self, game: SavedGame) {
  claim before io.update(_, _, _, _) {
    SaveFile.lock returned _ and SaveFile.contents returned _ and check_is_ours returned _
  }

  claim if succeeds { io.update returned _ }
  claim never uses files except [files.read, io.update, SaveFile.lock]

  @lock()
  found = @contents()
  Tenancy.settle(found)
  check_is_ours(found)
  contents = game.encode(@version)
  Tenancy.attempt(contents)

  // The disk may be slow, so the file is checked again if it changes before it's replaced.
  io.update(@path, wait: 0s, latest => {
    check_is_ours(latest)
    contents
  }) catch e {
    Tenancy.settle(@contents()) catch _ {}
    fail match e {
      Trouble(why) => why
      io.Error(failure) => trouble(failure)
    }
  }

  Tenancy.remember(contents)
}

// Removes the lock's file, as the game ends. One that's left behind stops nobody.
pub fn SaveFile.leave(self) {
  {
    if io.stat(@lock_path()) is some(found) and Tenancy.has_lock(found) and found.size == 0 {
      io.remove(@lock_path(), durable: false)
    }
  } catch _ {}
}

// Every link to a file shares its lock.
fn SaveFile.lock_path(self) -> Path { "{file_details.resolve_link(@path)}.lock" }

// A lock counts only while its file has the name. It may have gone with its folder, or have been
// removed by a game that ended just as this one opened it.
fn SaveFile.lock(self) {
  {
    name = @lock_path()
    while not (io.stat(name) is some(found) and Tenancy.has_lock(found)) {
      file = io.open_to_write(name, durable: false)
      file.lock(0s)
      identity = file.stat()
      Tenancy.keep_lock(file, identity)
    }
  } catch e {
    fail if e.reason is :busy { Trouble.in_use } else { trouble(e) }
  }
}

fn check_is_ours(found: [u8]?) {
  if found is some(contents) and not Tenancy.is_ours(contents) { fail Trouble.replaced }
}

// Returns none if the file is missing. Some other file may be huge, so just its start is read.
fn SaveFile.contents(self) -> List<u8>? {
  {
    file = file_details.open_regular_file(@path)
    start = file.read_exact(0, saved_game.signature.size)
    if start is some(found) and not found.starts_with(saved_game.signature) { return found }
    file.read_all()
  } catch e {
    if e.reason is :missing { none } else { fail trouble(e) }
  }
}
