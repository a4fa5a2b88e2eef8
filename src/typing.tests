// Helpers for the tests that type keys and read the screen.

pub const up = "\x1b[A"
pub const down = "\x1b[B"
pub const left = "\x1b[D"
pub const right = "\x1b[C"

// These win marsh 2 on day 8 at 17:00.
pub const winning_keys = "B>vccvccccc>cB<ssss^ss^S>Bfm<mmmmvM>B^ss^ssssBv<vM^^<SB>cc>ccccBvCw<<m"
  + "mmmwM^B>cc>ccccB<mfmmmmBvccm>cc>C^Bw<vmmmm<M^B>vvcccc>CB<^ss<S^B>cc>cc"
  + "ccBvCmvmmmmB<m<ssssfS>>fB<mmmfMBfvccvcccc>CB^<sswssss^s<sB>vccccc>Cw^B"
  + "vm<M^>B<mmmfMBfvvcccc>CB^ss^ssssBf<Smmmm>M^B<wmmmmmmm<mB>cc>ccccBvCmvm"
  + "mmmB<m^ss^S>Bwv<mmmm<M^Bfvccvcccc>CB^ssfsssB<S<MB>cc>ccccBvCmmmmvMB^ss"
  + "ss<ss^Sw>B<mvmmmm<M^Bfvcc>CwfBfmmm<vM>B^ss^sssB<Sm<MB>vccvccccc>cB^<ss"
  + "<ssss^SB>cc>ccccBfCmvmmmmB<ssssm^^sfSBfcc>cccBvCmw<m<M^B>vcc>cvCB^<ss<"
  + "S>^>B<mmm<mmmmm"

// Lets a long walk be written with ^, v, < and > for the arrows.
pub fn with_arrows(keys: Str) -> Text {
  keys.replace("^", up).replace("v", down).replace("<", left).replace(">", right)
}

pub fn unwrapped(screen: Str) -> Text { screen.words().list().join(" ") }

// Returns each line of a page, with no border and single spaces.
pub fn page_lines(screen: Str) -> List<Text> {
  screen.lines().map(line => line.words().filter(word => word != "│").join(" "))
}

// Returns what the log says, between its title and its keys.
pub fn log_lines(screen: Str) -> List<Text> {
  page_lines(screen)[1..22].filter(line => not line.is_empty())
}
