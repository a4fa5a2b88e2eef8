import ./logbook { Entry }
import ./players { canny }

fn sample() -> Saved {
  var played = Game.new(1)
  for _ in 0..40 { played.play(canny.next_move(played)) }
  Saved {
    under_way: UnderWay { seed: 1, game: played, marsh_news: "Dawn." },
    log: Logbook { entries: [Entry { seed: -7, outcome: :gave_up(2) }] },
  }
}

test "a save that's whole is read, and written again the same" {
  contents = each(Saved {}, sample()).encode()
  expect Saved.decode(contents)?.encode() == contents
}

test "any log reads back as it was" (log: Logbook) {
  expect Saved.decode(Saved { log }.encode())?.log == log
}

test "a save that's cut short anywhere, or has a byte added, is refused" {
  contents = each(Saved {}, sample()).encode()
  for size in 0..contents.size { expect Saved.decode(contents[..size]) is none }
  expect Saved.decode(contents + [0]) is none
}

test "a save with any bit changed is refused" {
  contents = each(Saved {}, sample()).encode()
  for at in 0..contents.size {
    for bit in 0..8 {
      var damaged = copy contents
      damaged[at] ^= u8(1 << bit)
      expect Saved.decode(damaged) is none
    }
  }
}

test "another program's file is refused" {
  expect Saved.decode(each("\{}", "a list of things to buy at the market\n")) is none
  expect Saved.decode(bytes.encode(Saved {})) is none
  expect Saved.decode(sealed("not a game")) is none
}
