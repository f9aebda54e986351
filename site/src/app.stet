import icons { Icon }
import widgets/toasts
import ./game
import ./keys
import ./links { BrowserCopier, Copier }
import ./rules/progress { Progress }
import ./saved/results
import ./saved/rounds
import ./sound
import ./speaker { BrowserSpeaker, Speaker }
import ./views/bench { Bench }
import ./views/dresser { Dresser }
import ./views/help { Help }
import ./views/kiln { Kiln }
import ./views/panel { Panel }
import ./views/toolbox { Toolbox }
import ./views/worktop { Worktop }
import ./workshop

with Speaker = BrowserSpeaker {}
with Copier = BrowserCopier {}

// Stars are only saved by the step that adds the last mug.
claim never uses results.record except [game.load]
claim never uses Progress.record except [game.load]

// A round is only saved by playing it, and not by making or opening a shelf.
claim never uses rounds.keep except [
  game.twist_selected,
  game.undo,
  game.ask_for_hint,
  game.load,
  game.start_over,
]

type Overlay = dresser | help

view Page() {
  var overlay: Overlay? = none

  live other_room = if workshop.is_open { "Back to the kiln" } else { "Workshop" }

  <div class="studio" on.keydown={keys.press(event)}>
    <header>
      <h1>"Mind the Handles"</h1>
      <button
        class="ghost"
        aria-label={@other_room}
        on.click={if workshop.is_open { workshop.close() } else { workshop.open() }}
      >
        <Icon name={if workshop.is_open { icons.flame } else { icons.hammer }}/>
        <span class="wide-only">{@other_room}</span>
      </button>
      <button class="ghost" aria-label="Shelves" on.click={@overlay = :dresser}>
        <Icon name={icons.layout_grid}/><span class="wide-only">"Shelves"</span>
      </button>
      <button class="ghost" aria-label="How to play" on.click={@overlay = :help}>
        <Icon name={icons.circle_help}/><span class="wide-only">"How to play"</span>
      </button>
      <button
        class="ghost icon"
        aria-label="Sound"
        aria-pressed={sound.is_on}
        on.click={sound.toggle()}
      >
        <Icon name={if sound.is_on { icons.volume_2 } else { icons.volume_x }}/>
      </button>
    </header>
    <main>
      if workshop.is_open {
        <Worktop/><Toolbox/>
      } else {
        <Kiln/><Bench on.browse={@overlay = :dresser}/>
      }
    </main>
    if @overlay is some(:dresser) {
      <Panel title="Your dresser" on.close={@overlay = none}>
        <Dresser
          on.choose={
            game.play(value)
            workshop.close()
            @overlay = none
          }
        />
      </Panel>
    } else if @overlay is some(:help) {
      <Panel title="How to play" on.close={@overlay = none}><Help/></Panel>
    }
    <toasts.ToastList/>
  </div>
}
