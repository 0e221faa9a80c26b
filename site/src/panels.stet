// The dial, the buttons for the rubber and the pop, and the figures, which float over the sea.
import ./animal { Species }
import ./buttons { Button, PushButton }
import ./choice
import ./cloak { ArmIndex, arm_count }
import ./play
import ./readings { joules }
import ./records
import ./saving
import ./shape

// The cloak as seen from above the head. It shows the arms that the picture hides, and pushes them.
pub view Dial() {
  <div class="dial" role="group" aria-label="The eight arms">
    for index in 0..arm_count { <ArmButton index={index}/> }
    <div class="seat hub">
      <PushButton target={:head} aria-label="All arms">"All"</PushButton>
    </div>
  </div>
}

view ArmButton(index: ArmIndex) {
  live is_flipped = play.scene.squid.cloak.arms[index].is_flipped()
  live state = if @is_flipped { "flipped" } else { "normal" }
  live angle = shape.bearing(F64(index))

  <div
    class="seat"
    class.flipped={@is_flipped}
    style.left="{50 + 36 * @angle.sin()}%"
    style.top="{50 - 36 * @angle.cos()}%"
  >
    <PushButton target={:arm(index)} aria-label="Arm {index + 1}, {@state}">
      <span class="gauge" style.height="{readings.gauge_percent(play.scene.squid, index)}%"></span>
      <span>"{index + 1}"</span>
    </PushButton>
  </div>
}

pub view RubberButton() {
  <div class="rubber" role="group" aria-label="Rubber" aria-live="polite" aria-atomic="true">
    <Button
      aria-keyshortcuts="R"
      data-tip="Next rubber"
      data-tip-keys="R"
      on.tap={choice.choose_next()}
    >
      {readings.choice(play.rubber_in_use, choice.chosen)}
    </Button>
  </div>
}

// It's never `disabled`, which would take the keyboard's focus from it at each pop.
pub view PopNowButton() {
  live can_hurry = play.scene.squid.cloak.flipped_count() > 0 and not play.scene.squid.is_hurried

  <Button
    class="plain pop-now"
    aria-disabled={not @can_hurry}
    aria-keyshortcuts="P"
    data-tip="Skip the wait"
    data-tip-keys="P"
    on.tap={play.pop_now()}
    on.keydown.enter={if event.repeat { event.prevent_default() }}
  >
    "Pop now"
  </Button>
}

pub view Figures() {
  live stored = play.scene.squid.cloak.stored()
  live most_stored = play.scene.squid.cloak.most_stored()
  live pop = play.scene.squid.pop

  <dl class="figures">
    <div class="stored">
      <dt>"In the rubber"</dt>
      <dd>
        {joules(@stored)}
        <span class="bar"><span style.width="{100 * @stored / @most_stored}%"></span></span>
      </dd>
    </div>
    <div class="pop">
      <dt>
        if @pop.count > 1 { "Last {@pop.count} pops" } else { "Last pop" }
      </dt>
      if @pop.snaps == 0 {
        <dd>"none yet"</dd>
      } else {
        <dd>{readings.meters(@pop.tenths())}</dd>
        <dd class="detail">"{joules(@pop.released)} of {joules(@pop.stored)} released"</dd>
      }
    </div>
    <div class="best" class.new={records.is_new_best} aria-live="polite" aria-atomic="true">
      <dt>
        if records.is_new_best { "New best" } else { "Best" }
      </dt>
      <dd>{readings.best(saving.book.best(play.rubber_in_use))}</dd>
    </div>
    <div class="flashes">
      <dt>"Flashes"</dt><dd>{play.scene.squid.flash_count.with_commas()}</dd>
    </div>
    <div class="met">
      <dt>"Animals met"</dt>
      <dd>"{saving.book.met_count()} of {Species.all.size}"</dd>
    </div>
  </dl>
}
