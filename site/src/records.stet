// Enters meetings and glides in the logbook, and announces Tough and a new best.
import widgets/toasts
import ./choice
import ./play { News }
import ./pop { Pop }
import ./saving

data OwnBest { pop: Pop, rubber_changes: Int }

// The latest best that this tab set, and how many changes of rubber there had been by then.
var own_best: OwnBest? = none

// It's new until a snap changes the pop figure, the rubber changes, or another tab beats it.
pub live is_new_best = @own_best is some(best)
  and best.pop == play.scene.squid.pop
  and best.rubber_changes == choice.changes
  and best.pop.tenths() == saving.book.best(best.pop.rubber)

pub fn enter(news: News) {
  if news.met is some(species) and saving.meet(species) {
    toasts.show("All five met! You've earned Tough rubber.", duration: 8s)
  }

  if news.ended_glide is some(pop) and saving.record(pop) {
    @own_best = OwnBest { pop, rubber_changes: choice.changes }
  }
}
