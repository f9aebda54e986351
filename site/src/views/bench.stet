// The potter's bench beside the kiln, with the score, what to do next and the controls.
import icons { Icon }
import ../game
import ../rules/handmade
import ../workshop
import ./advice { advice }
import ./copy_link { CopyLink }
import ./side_mug { SideMug }
import ./verdict { Verdict }

// A handmade shelf's name is set smaller if it has more characters than this.
const short_name = 14

pub view Bench(on.browse) {
  live is_handmade = game.level.id is :handmade(_)

  <section class="bench side-card" class.handmade={@is_handmade} aria-label="Bench">
    <hgroup>
      <p class="kicker small-caps">{game.level.id.title()}</p>
      <h2 class.long={game.level.name.char_count() > short_name}>{game.level.name}</h2>
      if @is_handmade or game.round.is_loaded {
        <Sharing/>
      } else {
        <p class="note">{game.level.note}</p>
      }
    </hgroup>
    <dl class="tally">
      <div><dt class="small-caps">"Twists"</dt><dd id="twists">{game.round.now.twists}</dd></div>
      <div><dt class="small-caps">"Par"</dt><dd id="par">{game.level.par}</dd></div>
    </dl>
    if game.round.is_loaded {
      <Verdict on.browse={on.browse()}/>
    } else {
      <LastMug/>
      said = advice()
      <p class="advice" role="status" class.jammed={game.jam is not none}>
        <span id="message">{said.words}</span><span class="sr-only">" {said.aside}"</span>
      </p>
      <Controls/>
    }
  </section>
}

view Sharing() {
  if handmade.copy_of(game.level) is some(offered) {
    <div class="sharing">
      <CopyLink class="small" shelf_code={offered.code} name={offered.name}/>
      <button class="small" on.click={workshop.edit_a_copy(offered)}>
        <Icon name={icons.pencil}/>"Edit a copy"
      </button>
    </div>
  } else {
    <p class="note">"This shelf doesn't fit in the workshop's hexagon, so it can't be copied."</p>
  }
}

view LastMug() {
  <div class="last-mug" class.eager={game.room is not none}>
    <div class="waiting"><SideMug decor={game.last_decor} is_glazed={false}/></div>
    if game.room is none {
      <p class="caption">"One mug is left over."</p>
    } else {
      <button class="primary" on.click={game.load()}>
        <Icon name={icons.flame}/>"Add it and fire"
      </button>
    }
  </div>
}

view Controls() {
  <div class="controls">
    <div class="buttons twisters">
      <button
        aria-label="Twist counterclockwise"
        disabled={game.selected is none}
        on.click={game.twist_selected(:counterclockwise)}
      >
        <Icon name={icons.rotate_ccw}/>
      </button>
      <button
        aria-label="Twist clockwise"
        disabled={game.selected is none}
        on.click={game.twist_selected(:clockwise)}
      >
        <Icon name={icons.rotate_cw}/>
      </button>
    </div>
    <div class="buttons">
      <button class="ghost" disabled={not game.round.can_undo()} on.click={game.undo()}>
        <Icon name={icons.undo_2}/>"Undo"
      </button>
      <button class="ghost" disabled={game.room is not none} on.click={game.ask_for_hint()}>
        <Icon name={icons.lightbulb}/>"Hint"
      </button>
      <button class="ghost" on.click={game.start_over()}>
        <Icon name={icons.skip_back}/>"Restart"
      </button>
    </div>
  </div>
}
