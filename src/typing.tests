// Helpers for the tests that type keys into the view, with no terminal, and read the screen.
import extra/term_ui as ui
import extra/tui { Frame }
import ./app { App }
import ./saved { Saved, Store }
import ./view

pub const up = "\x1b[A"
pub const down = "\x1b[B"
pub const left = "\x1b[D"
pub const right = "\x1b[C"

// These win marsh 2 on day 8 at 17:00.
pub const winning_keys = "B>vccvccccc>cB<ssss^ss^S>Bfm<mmmmvM>B^ss^ssssBv<vM^^<SB>cc>ccccBvCw<<m"
  + "mmmwM^B>cc>ccccB<mfmmmmBvccm>cc>C^Bw<vmmmm<M^B>vvcccc>CB<^ss<S^B>cc>cc"
  + "ccBvCmvmmmmB<m<ssssfS>>fB<mmmfMBfvccvcccc>CB^<sswssss^s<sB>vccccc>Cw^B"
  + "vm<M^>B<mmmfMBfvvcccc>CB^ss^ssssBf<Smmmm>M^B<wmmmmmmm<mB>cc>ccccBvCmvm"
  + "mmmB<m^ss^S>Bwv<mmmm<M^Bfvccvcccc>CB^ssfsssB<S<MB>cc>ccccBvCmmmmvMB^ss"
  + "ss<ss^Sw>B<mvmmmm<M^Bfvcc>CwfBfmmm<vM>B^ss^sssB<Sm<MB>vccvccccc>cB^<ss"
  + "<ssss^SB>cc>ccccBfCmvmmmmB<ssssm^^sfSBfcc>cccBvCmw<m<M^B>vcc>cvCB^<ss<"
  + "S>^>B<mmm<mmmmm"

// Lets a long walk be written with ^, v, < and > for the arrows.
pub fn with_arrows(keys: Str) -> Text {
  keys.replace("^", up).replace("v", down).replace("<", left).replace(">", right)
}

// Counts the tries at saving, and keeps nothing.
data FakeStore { can_save: Bool, tries: Size = 0 }

FakeStore is Store {
  fn write(edit self, _saved: Saved) -> Bool {
    @tries += 1
    @can_save
  }

  fn reclaim(edit self) -> Bool { true }
}

// What came of some keys.
pub data Typed { frame: Frame, has_quit: Bool, tries_at_saving: Size }

// The keys arrive together, and too long before the next call's for the two to make one arrow.
pub fn run_view(
  edit state: App,
  keys: Str,
  size: (Int, Int) = (80, 24),
  can_save: Bool = true,
) -> Typed {
  var session = ui.Session.new(size), store = FakeStore { can_save }
  session.send_keys(keys)
  frame = session.render((edit provider) => with ui.View = edit provider {
    view.show(edit state, edit store)
  })

  Typed { frame, has_quit: session.has_quit(), tries_at_saving: store.tries }
}

// Returns the text on the screen after these keys.
pub fn type_into(
  edit state: App,
  keys: Str,
  size: (Int, Int) = (80, 24),
  can_save: Bool = true,
) -> Text {
  run_view(edit state, keys, size, can_save).frame.text()
}

pub fn unwrapped(screen: Str) -> Text { screen.words().list().join(" ") }

// Returns each line of a page, with no border and single spaces.
pub fn page_lines(screen: Str) -> List<Text> {
  screen.lines().map(line => line.words().filter(word => word != "│").join(" "))
}

// Returns what the log says, between its title and its keys.
pub fn log_lines(screen: Str) -> List<Text> {
  page_lines(screen)[1..22].filter(line => not line.is_empty())
}
