import widgets/dialog
import ./rubber { Rubber }

table longest_hold(rubber: Rubber) -> Str {
  :classic => "three seconds"
  :quick   => "one second"
  :tough   => "four seconds"
}

pub view Help(rubber: Rubber, on.close) {
  <dialog.Dialog class="help" aria-label="How to play" on.close={on.close()}>
    <h2 tabindex="-1" autofocus>"How to play"</h2>
    <p>
      "A frightened vampire squid really does turn its cloak inside out, to show spines that are "
      "quite soft. This one is made of rubber."
    </p>
    <dl>
      <dt>"Flip"</dt>
      <dd>"Press an arm until it gives. Drag it, and its neighbors follow."</dd>
      <dt>"Hold"</dt>
      <dd>"The longer you hold, up to {longest_hold(rubber)}, the later and bigger the pop."</dd>
      <dt>"Pop"</dt>
      <dd>"Let go, and wait. Pressing the head loads all eight arms at once."</dd>
      <dt>"Pop now"</dt>
      <dd>
        "Can't wait? Let go, and press the lit button above the dial. It's the same pop, sooner."
      </dd>
      <dt>"Steer"</dt>
      <dd>"A pop on one side turns the squid the other way. Follow the gold arrow."</dd>
      <dt>"Rubbers"</dt>
      <dd>
        "Quick pops sooner than Classic. Tough goes farther, and you earn it by meeting all five "
        "animals. The rubber's button chooses the next, which waits until the squid is at rest."
      </dd>
      <dt>"Bests"</dt>
      <dd>
        "Each rubber has its own longest glide. To beat it, pop again before the squid stops."
      </dd>
      <dt>"Keys"</dt>
      <dd>
        <kbd>"1"</kbd>" to "<kbd>"8"</kbd>" press the arms, and "<kbd>"Space"</kbd>" the head. "
        "Hold "<kbd>"Shift"</kbd>" to drag. "<kbd>"R"</kbd>" chooses the next rubber, and "
        <kbd>"P"</kbd>" pops now."
      </dd>
    </dl>
    <button type="button" class="primary" on.click={on.close()}>"Back to the squid"</button>
  </dialog.Dialog>
}
