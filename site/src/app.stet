// A vampire squid that works like a rubber popping toy.
import ./play
import ./stage { Stage }

view Page() {
  <main class="dark" on.keydown={play.key_down(event)} on.keyup={play.key_up(event)}>
    <Stage/>
  </main>
}
