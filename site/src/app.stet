// A vampire squid that works like a rubber popping toy.
import browser
import icons { Icon }
import widgets/toasts
import widgets/tooltips
import ./buttons { Buttons }
import ./help { Help }
import ./input
import ./logbook_dialog { LogbookDialog }
import ./panels { Dial, Figures, PopNowButton, RubberButton }
import ./play
import ./readings
import ./saving
import ./sound
import ./speaker { BrowserSpeaker, Speaker }
import ./stage { Stage }
import ./zoom

with Speaker = BrowserSpeaker {}

// No tone gets around the one function that checks for the mute.
claim never uses Speaker.play except [sound.tone]

type Sheet = help | logbook

var open_sheet: Sheet? = none

fn open(sheet: Sheet) {
  input.let_go()
  @open_sheet = sheet
}

view Page() {
  <main
    class="dark"
    class.zoomed-in={zoom.is_zoomed_in}
    on.mount={zoom.watch(element)}
    on.keydown={
      Speaker.wake()
      input.key_down(event)
    }
    on.keyup={input.key_up(event)}
    on.pointerdown={Speaker.wake()}
    on.pointerup={Speaker.wake()}
  >
    <zoom.Viewport has_sheet={@open_sheet is not none}/>
    <Stage/>
    <hgroup>
      <h1>"The Inside-Out Squid"</h1>
      <p>"Vampyroteuthis infernalis, in rubber"</p>
    </hgroup>
    <p class="hint" role="status">
      {readings.hint(play.scene.squid, play.scene.animal, input.can_drag)}
    </p>
    <Figures/>
    <Buttons>
      <Dial/>
      <Tools/>
      <PopNowButton/>
      <toasts.ToastList/>
    </Buttons>
    if @open_sheet is some(:help) {
      <Help rubber={play.rubber_in_use} on.close={@open_sheet = none}/>
    }
    if @open_sheet is some(:logbook) {
      <LogbookDialog
        book={saving.book}
        is_saved={not saving.has_failed}
        on.close={@open_sheet = none}
      />
    }
    <tooltips.Tooltips popup_class="tip"/>
  </main>
}

view Tools() {
  live sound_label = if sound.is_on { "Mute" } else { "Unmute" }

  <div class="tools">
    <button
      class="ghost icon"
      aria-label={@sound_label}
      data-tip={@sound_label}
      on.click={sound.toggle()}
    >
      <Icon name={if sound.is_on { icons.volume_2 } else { icons.volume_x }}/>
    </button>
    <button class="ghost icon" aria-label="Help" data-tip="Help" on.click={open(:help)}>
      <Icon name={icons.circle_question_mark}/>
    </button>
    <button class="ghost icon" aria-label="Logbook" data-tip="Logbook" on.click={open(:logbook)}>
      <Icon name={icons.book_open}/>
    </button>
    <RubberButton/>
  </div>
}
