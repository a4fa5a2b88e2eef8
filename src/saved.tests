import codec
import ./logbook { Entry }
import ./players { canny }

fn sample() -> Saved {
  var played = Game.new(1)
  for _ in 0..40 { played.play(canny.next_move(played)) }
  Saved {
    under_way: UnderWay { seed: 1, game: played, marsh_news: "Dawn." },
    log: Logbook { entries: [Entry { seed: -7, outcome: :gave_up(2) }] },
  }
}

test "a save that's whole is read, and written again the same" {
  contents = each(Saved {}, sample()).encode()
  expect Saved.decode(contents)?.encode() == contents
}

test "any log reads back as it was" (log: Logbook) {
  expect Saved.decode(Saved { log }.encode())?.log == log
}

test "a save that's cut short anywhere, or has a byte added, is refused" {
  contents = each(Saved {}, sample()).encode()
  for size in 0..contents.size { expect Saved.decode(contents[..size]) is none }
  expect Saved.decode(contents + [0]) is none
}

test "a save with any bit changed is refused" {
  contents = each(Saved {}, sample()).encode()
  for at in 0..contents.size {
    for bit in 0..8 {
      var damaged = copy contents
      damaged[at] ^= u8(1 << bit)
      expect Saved.decode(damaged) is none
    }
  }
}

test "another program's file is refused" {
  expect Saved.decode(each("\{}", "a list of things to buy at the market\n")) is none
  expect Saved.decode(bytes.encode(Saved {})) is none
  expect Saved.decode(sealed("not a game")) is none
}

// The first version that saved wrote this, for marsh 1 and the keys b a y B → c c w.
const first_save = "VGhlIFByaWNlIG9mIEJyaWRnZXMKFgc+d4IAboZ+gavtoQIIgenswTbMAAGDTpXp7Pf1ikAV"
  + "NzqzXkFosHBvjYmbE5+OraTaGBgJZsA6mMA6mMA6mMA6mMA6mMA6mACFog2FX9jGbMjp92Qf"
  + "mBZnpVezw5UfzHXsiesyGVofW1eBsp9TelwfpoLxSPq+V+apDLoE+R1rR+1MVWrChmWHuqao"
  + "qHzGEfOw8wkDBQaCAhXYxsDnmoFSaBQAwFmPwGAOAAPgBQMDAQOCAhXYxsDnmoFSaBQAwIo7"
  + "wKLxAQDgBAkDAQmCAhXYxsDnmoFSaBQAwIo7wKLxAQDgBAADAQDgAMDV9MC1hgEA4AIGAwEG"
  + "4ADA1fTAovEBAOAEAAMBAOAAwIo7wLWGAQDgAgADAQDgAMBZj8C1hgEA4AIMAwEM4ADAWY/A"
  + "ovEBAOAEBgMBBuAAwNX0wKLxAQDgBIFSaBg8QwAAABgqgVJoFIKeqXzdasCoF8D/osDnmsBA"
  + "DsBIosBOTsCoF8D/osDnmsBADmJjAMDnmsA6mAIWwOeaAwFSR3JlZWRpZXI6IEdydWIgKzIu"

test "a save from the first version still opens" {
  saved =
    Saved.decode(codec.from_base64(first_save) else panic("it's base64")) else panic("refused")
  expect saved.log.entries == [Entry { seed: 1, outcome: :gave_up(0) }]
  kept = saved.under_way else panic("a game was under way")
  expect kept.seed == 1 and kept.game.purse == 22 and kept.marsh_news == "Greedier: Grub +2."
}

// The last version with no taking back wrote this, for marsh 1 and the key b.
const save_of_one_purchase =
  "VGhlIFByaWNlIG9mIEJyaWRnZXMKULje8oIAboZ+gavtYINOlens9/WKQBU3OrNeQWiwcG+N"
    + "iZsTn46tpNoDAGHAOpgAhaINhV/YxmzI6fdkHxvCPaI8+rnBH4avyfpRwUKKHwv4U58JM+Zr"
    + "H7oqmV9xcFkpqQy6BPkda0ftTFVqwoZlh7qmqKh8xhHzsPMAAwEA4ADAWY/AIy8AAOADAAMB"
    + "AOAAwIo7wCMvAADgAwADAQDgAMCKO8AjLwAA4AMAAwEA4ADA1fTAIy8AAOADAAMBAOAAwNX0"
    + "wCMvAADgAwADAQDgAMCKO8AjLwAA4AMAAwEA4ADAWY/AIy8AAOADAAMBAOAAwFmPwCMvAADg"
    + "AwADAQDgAMDV9MAjLwAA4AOBUmgAQwAAAACBUmgAgp6pfN1qwKgXwP+iwOeawEAOwEiiwE5O"
    + "wKgXwP+iwOeawEAOYBglwEkMAAFA"

test "an older save of one purchase is still under way, and that purchase is final" {
  contents = codec.from_base64(save_of_one_purchase) else panic("it's base64")
  var played = (Saved.decode(contents)?.under_way else panic("it was under way")).game
  expect played.purse == 37 and played.is_under_way()
  expect played.take_back() fails :no_trade

  played.play(:buy)
  expect played.take_back() == :curd and played.purse == 37
  expect played.take_back() fails :no_trade
}
