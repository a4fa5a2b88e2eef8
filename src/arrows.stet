// A terminal sends an arrow as Esc, then [ or O, then a capital. On a slow connection those can
// arrive apart, and they then look like typed keys.
import extra/tui

// How much of an arrow the latest keys could be.
pub type ArrowSoFar = nothing | escape | all_but_letter | whole

pub fn ArrowSoFar.after(self, event: tui.Event) -> ArrowSoFar {
  match event {
    :key(:escape, :plain) => :escape
    :key(:char('[' | 'O'), :plain) if self == :escape => :all_but_letter
    :key(:char('[' | 'O'), :alt) => :all_but_letter  // It came together with its Esc.
    :key(:char('A'..='D'), :plain) if self == :all_but_letter => :whole
    else => :nothing
  }
}
