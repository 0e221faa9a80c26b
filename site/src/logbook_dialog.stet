import widgets/dialog
import ./animal { Species }
import ./logbook { Logbook }
import ./paint/animals
import ./readings
import ./rubber { Rubber }

pub view LogbookDialog(book: Logbook, is_saved: Bool, on.close) {
  <dialog.Dialog class="logbook" aria-label="Logbook" on.close={on.close()}>
    <h2 tabindex="-1" autofocus>"Logbook"</h2>
    if not is_saved {
      <p>"This browser won't save, so what's new lasts only for this visit."</p>
    }
    <h3>"Best glides"</h3>
    <dl>
      for rubber in Rubber.all {
        <div><dt>{rubber.title}</dt><dd>{readings.best(book.best(rubber))}</dd></div>
      }
    </dl>
    <p class="prize">
      if book.has_met_all() {
        "You earned Tough by meeting all five animals."
      } else {
        "Meet all five animals to earn Tough."
      }
    </p>
    <h3>"Animals"</h3>
    <ul>
      for species in Species.all {
        <AnimalEntry species={species} is_met={book.has_met(species)}/>
      }
    </ul>
    <button type="button" class="primary" on.click={on.close()}>"Back to the squid"</button>
  </dialog.Dialog>
}

view AnimalEntry(species: Species, is_met: Bool) {
  live tint = animals.tint(species)

  <li class.unmet={not is_met} style.color="rgb({@tint.x} {@tint.y} {@tint.z})">
    <svg viewBox="-4 -4 138 88" aria-hidden="true">
      <path d={animals.outline(species)}/>
      if is_met {
        for index, light in animals.lights(species) key index {
          <circle cx={light.x} cy={light.y} r="2.5"/>
        }
      }
    </svg>
    <p>
      if is_met { <strong>{species.title}</strong> " {species.fact}" } else { "Not met yet" }
    </p>
  </li>
}
