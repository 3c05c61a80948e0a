// All that's kept from one game to the next, and its bytes.
//
// The bytes are a signature, the rivers' fingerprint, the game, and a checksum of those three.
import bytes { Bytes }
import crc
import sha256 { Sha256 }
import ./diary { Diary }
import ./land { Tile }
import ./river { River }

pub const signature: Str = "Who Crosses First\n"

// Raise this whenever a change to the simulation makes a day come out differently, so that older
// saves are refused. A test in rivers.tests notices such a change.
const rules_edition = 1

const fingerprint_size = 32
const checksum_size = 4

// `diaries` has one for each river, and `river` is the one that's selected.
pub data SavedGame { diaries: List<Diary>, river: Size, cursor: Tile }

pub SavedGame is Bytes {
  is_saved = true
  diaries as "days"  // Saved games have the field under this name.
}

pub table Flaw  | reason: Str {
  empty         | "it's empty"
  not_a_game    | "it isn't a saved game"
  damaged       | "it's been cut short or changed"
  other_version | "it was saved by a version whose rivers or herds differ"
}

// Stands for all that decides how a day comes out, which leaves out a river's name and advice.
pub type Fingerprint = [u8; fingerprint_size]

pub fn fingerprint(rivers: [River]) -> Fingerprint {
  var hash = Sha256.new()
  hash.add("{rules_edition}\n")
  for source in rivers {
    hash.add("{source.plan} {source.budget} {source.seed}\n")
    for home in source.homes() { hash.add("{home.index()}\n") }
    for member in source.herd() {
      hash.add("{member.threshold} {member.band} {member.spot.x} {member.spot.y}\n")
    }
  }

  hash.digest()
}

pub fn SavedGame.encode(self, version: Fingerprint) -> List<u8> {
  sealed(concat([signature, version, bytes.encode(self)]))
}

// Adds the checksum.
fn sealed(take body: List<u8>) -> List<u8> {
  var contents = body
  contents.put_be32(crc.crc32(0, contents))
  contents
}

fn is_sealed(contents: [u8]) -> Bool {
  end = contents.size - checksum_size
  end >= 0 and contents.be32(end) == crc.crc32(0, contents[..end])
}

// `version` is the fingerprint of `rivers`. No day is run, so this is quick however many there are.
pub fn decode(contents: [u8], rivers: [River], version: Fingerprint) -> SavedGame {
  claim if succeeds { is_sealed(contents) }
  claim if succeeds {
    result.diaries.size == rivers.size and every at, saved in result.diaries {
      every branch in saved.branches { branch.spent() <= rivers[at].budget }
    }
  }

  if contents.is_empty() { fail Flaw.empty }
  if not contents.starts_with(signature) { fail Flaw.not_a_game }
  (start, end) = (signature.size + fingerprint_size, contents.size - checksum_size)
  if end < start or not is_sealed(contents) { fail Flaw.damaged }
  if contents[signature.size..start] != version[..] { fail Flaw.other_version }

  // Anyone can work out a checksum, so a good one doesn't show that the game wrote this.
  game = bytes.try_decode<SavedGame>(contents[start..end]) else fail Flaw.not_a_game
  if not game.keeps_the_rules(rivers) { fail Flaw.not_a_game }
  game
}

pub proof fn reads_back(game: SavedGame, rivers: [River], version: Fingerprint) {
  require game.keeps_the_rules(rivers)

  claim if game.encode(version) returns contents { try_decode(contents, rivers, version) == game }
}

pub proof fn any_changed_byte_is_refused(contents: [u8], at: Size, byte: u8) {
  require is_sealed(contents), at < contents.size, byte != contents[at]

  claim not is_sealed(contents.with_item_at(at, byte))

  if at < contents.size - 4 {
    crc.crc32_shows_change(0, contents[..contents.size - 4], at, byte)
  }
}

fn try_decode(contents: [u8], rivers: [River], version: Fingerprint) -> SavedGame? {
  decode(contents, rivers, version) catch _ { none }
}

fn SavedGame.keeps_the_rules(self, rivers: [River]) -> Bool {
  @river < @diaries.size == rivers.size
    and every at, saved in @diaries { saved.keeps_the_rules(rivers[at]) }
}
