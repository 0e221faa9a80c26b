// This tab's choice of rubber, which may have to wait.
import ./input
import ./play
import ./saving

// The latest choice. If it isn't in use, it's waiting for the squid to come to rest.
pub var chosen = saving.book.choice

// How many times the rubber in use has changed.
pub var changes = 0

pub fn choose_next() {
  @chosen = saving.choose_after(@chosen)
  take_up()
}

// Changes to the chosen rubber, unless it still has to wait.
pub fn take_up() {
  // A grip that began since the last tick counts as a push, though the squid hasn't felt it yet.
  if @chosen == play.rubber_in_use or input.has_grip() { return }
  play.change_rubber(@chosen)
  if play.rubber_in_use == @chosen { @changes += 1 }
}
