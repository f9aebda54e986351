// What the bench shows once the kiln is lit: the temperature, and then how it went.
import icons { Icon }
import ../firing
import ../game
import ../rules/levels
import ./side_mug { SideMug }
import ./stars { StarRow }

fn verdict() -> Text {
  twists = game.round.now.twists
  made = "You made room in {twists.with_noun("twist", "twists")}"
  if twists > game.level.par { return "{made}. It can be done in {game.level.par}." }
  if game.round.was_hinted { return "{made}. Do it without a hint for the third star." }
  "{made}, and it can't be done in fewer."
}

pub view Verdict(on.browse) {
  live is_done = firing.stage == :done

  <div class="outcome">
    if @is_done {
      <div class="prize"><SideMug decor={game.last_decor} is_glazed={true}/></div>
      <StarRow earned={game.round.stars(game.level.par)}/>
    } else {
      <p id="temperature">"{firing.temperature} °C"</p>
      <div class="gauge">
        <div style.width="{firing.temperature * 100 / firing.peak_temperature}%"></div>
      </div>
    }
  </div>
  <p id="verdict" role="status">
    if @is_done { {verdict()} } else if firing.stage == :cooling { "Cooling…" } else { "Firing…" }
  </p>
  <div class="onward">
    if levels.after(game.level.id) is some(next) {
      <button class.primary={@is_done} autofocus on.click={game.play(next)}>
        "Next shelf"<Icon name={icons.arrow_right}/>
      </button>
    } else {
      <button class.primary={@is_done} autofocus on.click={on.browse()}>"See your dresser"</button>
    }
    <button class="ghost" on.click={game.start_over()}>"Play it again"</button>
  </div>
}
