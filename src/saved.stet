// What's kept between sittings, and its bytes.
import bytes { Bytes }
import crc
import ./game { Game }
import ./logbook { Logbook }

// The whole game is kept, and not its moves, so that a change to the rules can't rewrite its past.
pub data UnderWay { seed: Int, game: Game, marsh_news: Text } where game.is_under_way()

// The two are saved together, so that a game leaves one in the same write that adds it to the
// other.
pub data Saved { under_way: UnderWay? = none, log: Logbook = Logbook {} }

pub Saved is Bytes { is_saved = true }

// Where the game and the log are saved during a sitting.
pub trait Store {
  // Returns whether it worked.
  write(edit self, saved: Saved) -> Bool

  // Takes hold of the latest save again, and returns false if it has gone or been replaced.
  reclaim(edit self) -> Bool
}

const heading = "The Price of Bridges\n"

pub fn Saved.encode(self) -> List<u8> { sealed(bytes.encode(self)) }

// Returns none if the contents are damaged, or aren't this game's.
pub fn Saved.decode(contents: [u8]) -> Saved? { bytes.try_decode<Saved>(try unsealed(contents)) }

// Puts the heading and a checksum in front of the body.
fn sealed(body: [u8]) -> List<u8> {
  var contents = copy heading.bytes
  contents.put_be32(crc.crc32(0, body))
  contents.extend(body)
  contents
}

fn unsealed(contents: [u8]) -> [u8]? {
  rest = try contents.strip_prefix(heading)
  checksum = try rest.be32(0)
  body = rest[4..]
  if crc.crc32(0, body) == checksum { body } else { none }
}

// A save that has had any one byte changed is refused.
pub fn changed_byte_is_caught(take contents: List<u8>, at: Size, byte: u8) -> Bool {
  proved require at < contents.size and contents[at] != byte
  claim result

  if Saved.decode(contents) is none { return true }
  spec body = contents[heading.size + 4..]
  if at >= heading.size + 4 {
    proof crc.crc32_shows_change(0, body, at - heading.size - 4, byte)
  }

  contents[at] = byte
  Saved.decode(contents) is none
}
