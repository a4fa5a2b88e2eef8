// Helpers for the tests that type keys into the view, with no terminal, and read the screen.
import extra/term_ui as ui
import extra/tui { Frame, Style }
import ./app { App }
import ./delta { Bridge, Direction }
import ./game { Game, Move }
import ./saved { Saved, Store }
import ./view

pub const up = "\x1b[A"
pub const down = "\x1b[B"
pub const left = "\x1b[D"
pub const right = "\x1b[C"

// These win marsh 2 on day 8 at 17:00.
pub const winning_keys = "B>vccvccccc>cB<ssss^ss^S>Bfm<mmmmvM>B^ss^ssssBv<vM^^<SB>cc>ccccBvCw<<m"
  + "mmmwM^B>cc>ccccB<mfmmmmBvccm>cc>C^Bw<vmmmm<M^B>vvcccc>CB<^ss<S^B>cc>cc"
  + "ccBvCmvmmmmB<m<ssssfS>>fB<mmmfMBfvccvcccc>CB^<sswssss^s<sB>vccccc>Cw^B"
  + "vm<M^>B<mmmfMBfvvcccc>CB^ss^ssssBf<Smmmm>M^B<wmmmmmmm<mB>cc>ccccBvCmvm"
  + "mmmB<m^ss^S>Bwv<mmmm<M^Bfvccvcccc>CB^ssfsssB<S<MB>cc>ccccBvCmmmmvMB^ss"
  + "ss<ss^Sw>B<mvmmmm<M^Bfvcc>CwfBfmmm<vM>B^ss^sssB<Sm<MB>vccvccccc>cB^<ss"
  + "<ssss^SB>cc>ccccBfCmvmmmmB<ssssm^^sfSBfcc>cccBvCmw<m<M^B>vcc>cvCB^<ss<"
  + "S>^>B<mmm<mmmmm"

// Lets a long walk be written with ^, v, < and > for the arrows.
pub fn with_arrows(keys: Str) -> Text {
  keys.replace("^", up).replace("v", down).replace("<", left).replace(">", right)
}

// Counts the tries at saving, and keeps nothing.
data FakeStore { can_save: Bool, tries: Size = 0 }

FakeStore is Store {
  fn write(edit self, _saved: Saved) -> Bool {
    @tries += 1
    @can_save
  }

  fn reclaim(edit self) -> Bool { true }
}

// What came of some keys.
pub data Typed { frame: Frame, has_quit: Bool, tries_at_saving: Size }

// The keys arrive together, and too long before the next call's for the two to make one arrow.
pub fn run_view(
  edit state: App,
  keys: Str,
  size: (Int, Int) = (80, 24),
  can_save: Bool = true,
) -> Typed {
  var session = ui.Session.new(size), store = FakeStore { can_save }
  session.send_keys(keys)
  frame = session.render((edit provider) => with ui.View = edit provider {
    view.show(edit state, edit store)
  })

  Typed { frame, has_quit: session.has_quit(), tries_at_saving: store.tries }
}

// Returns the text on the screen after these keys.
pub fn type_into(
  edit state: App,
  keys: Str,
  size: (Int, Int) = (80, 24),
  can_save: Bool = true,
) -> Text {
  run_view(edit state, keys, size, can_save).frame.text()
}

// Returns the text on the screen after these keys are typed into a new game.
pub fn screen_after(keys: Str, size: (Int, Int) = (80, 24), seed: Int = 1) -> Text {
  var state = App.new(seed)
  type_into(edit state, keys, size)
}

// Returns the style of the first stretch of the screen that has all of this text in one style.
pub fn style_after(keys: Str, text: Str, seed: Int = 1) -> Style {
  var state = App.new(seed)
  runs = run_view(edit state, keys).frame.runs().flatten()
  (runs.first_where(run => run.text.contains(text)) else panic("{text} isn't shown")).style
}

pub fn key_for(played: Game, move: Move) -> Text {
  match move {
    :cross(:ford(_)) => "f"
    :cross(:footbridge(_)) => "p"
    :cross(road) => {
      at = Direction.all.find_where(direction => played.island.road(direction) == road)
      [up, left, right, down][at else panic("the road starts here")]
    }
    :buy => "b"
    :sell(cheese) => ["c", "s", "m"][Int(cheese)]
    :repair(_) => "r"
    :wait => "w"
    :odd_job => "o"
  }
}

pub fn unwrapped(screen: Str) -> Text { screen.words().list().join(" ") }

// Returns each line of a page, with no border and single spaces.
pub fn page_lines(screen: Str) -> List<Text> {
  screen.lines().map(line => line.words().filter(word => word != "│").join(" "))
}

// Returns what the log says, between its title and its keys.
pub fn log_lines(screen: Str) -> List<Text> {
  page_lines(screen)[1..22].filter(line => not line.is_empty())
}

// Reads a troll's sign off the chart, where it's just under his name, as in "▲12".
pub fn sign_on_chart(screen: Str, bridge: Bridge) -> Text {
  lines = screen.lines()
  row = lines.find_where(line => line.contains(bridge.troll)) else panic("he's on the chart")
  column = lines[row].cut_text(bridge.troll).0.char_count()
  var sign = ""
  for mark in lines[row + 1].char_list()[max(column - 3, 0)..column + 5] {
    if mark is '0'..='9' | '▲' | '▼' | '!' { sign.push_char(mark) }
  }

  sign
}

pub fn toll_on_chart(screen: Str, bridge: Bridge) -> Int {
  digits = sign_on_chart(screen, bridge).trim_prefix("▲").trim_prefix("▼").trim_prefix("!")
  digits.to_int() else panic("a toll is a number")
}

// Reads the toll beside this arrow in the list of ways out.
pub fn toll_on_screen(screen: Str, arrow: Str) -> Int {
  line = screen.lines().first_where(line => line.starts_with(arrow)) else return 0
  (_, some(rest)) = line.cut_text("toll ") else return 0
  rest[..rest.bytes.skip(0, ascii_set("0123456789"))].to_int() else panic("a toll is a number")
}
