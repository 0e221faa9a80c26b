// Enters meetings and glides in the logbook, and announces Tough and a new best.
import widgets/toasts
import ./choice
import ./play { News }
import ./pop { Pop }
import ./saving

// The next snap or change of rubber makes this differ for good, and so ends a "New best".
data Standing { pop: Pop, rubber_changes: Int }

live standing = Standing { pop: play.scene.squid.pop, rubber_changes: choice.changes }

// How things stood when this tab last set a best.
var own_best: Standing? = none

// Another tab may beat that best at any time.
pub live is_new_best =
  @own_best == some(@standing) and @standing.pop.tenths() == saving.book.best(play.rubber_in_use)

pub fn enter(news: News) {
  if news.met is some(species) and saving.meet(species) {
    toasts.show("All five met! You've earned Tough rubber.", duration: 8s)
  }

  if news.ended_glide is some(pop) and saving.record(pop) { @own_best = @standing }
}
