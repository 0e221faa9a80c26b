// A vampire squid that works like a rubber popping toy.
import ./panels { Dial, Figures }
import ./play
import ./readings
import ./stage { Stage }

view Page() {
  <main class="dark" on.keydown={play.key_down(event)} on.keyup={play.key_up(event)}>
    <Stage/>
    <hgroup>
      <h1>"The Inside-Out Squid"</h1>
      <p>"Vampyroteuthis infernalis, in rubber"</p>
    </hgroup>
    <p class="hint" role="status">{readings.hint(play.squid, play.other)}</p>
    <Figures/>
    // Space belongs to a button that has the focus, so a mouse mustn't leave the focus on one.
    <div
      on.keydown={if event.code == "Space" { event.stop_propagation() }}
      on.mousedown={event.prevent_default()}
    >
      <Dial/>
    </div>
  </main>
}
