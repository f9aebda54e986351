// The workshop's bench, with the draft's name, the tools and what the shelf is worth.
import icons { Icon }
import ../glazes
import ../rules/draft { Tool }
import ../rules/handmade
import ../rules/levels { LevelId }
import ../workshop
import ./copy_link { CopyLink }
import ./place { describe }
import ./side_mug { SideMug }

table label(tool: Tool) -> Str {
  :set_or_turn => "Set or turn"
  :take_off    => "Take off"
  :cut_or_mend => "Cut or mend"
}

table note(tool: Tool) -> Str {
  :set_or_turn => "Press a free cell to set a mug on it, or a mug to turn its handle."
  :take_off    => "Press a mug to take it off the shelf."
  :cut_or_mend => "Press a free cell to cut it away, or a hole to put its cell back."
}

pub view Toolbox() {
  <section class="toolbox side-card" aria-label="Workshop">
    <h2>"Workshop"</h2>
    <label>
      <span class="small-caps">"Name"</span>
      <input
        placeholder={handmade.default_name}
        autocomplete="off"
        value={workshop.name}
        on.input={workshop.rename(value)}
        on.change={workshop.rename(handmade.tidy(value))}
      />
    </label>
    <div class="tools" role="group" aria-label="Tools">
      for tool in Tool.all {
        <button aria-pressed={workshop.tool == tool} on.click={workshop.choose_tool(tool)}>
          match tool {
            :set_or_turn => <Icon name={icons.coffee}/>
            :take_off => <Icon name={icons.hand}/>
            :cut_or_mend => <Icon name={icons.scissors}/>
          }
          {label(tool)}
        </button>
      }
    </div>
    <p class="note">{note(workshop.tool)}</p>
    <div class="buttons">
      <button class="ghost" disabled={not workshop.can_undo} on.click={workshop.undo_edit()}>
        <Icon name={icons.undo_2}/>"Undo"
      </button>
      <button class="ghost" on.click={workshop.pack()}>
        <Icon name={icons.dices}/>"Pack the rest"
      </button>
      <button class="ghost" on.click={workshop.clear()}><Icon name={icons.eraser}/>"Clear"</button>
    </div>
    <Appraisal/>
    <div class="offers">
      if workshop.checked is :playable(_) {
        <button class="primary" on.click={workshop.play()}>
          <Icon name={icons.play}/>"Play it"
        </button>
        <CopyLink shelf_code={workshop.shelf_code} name={workshop.name}/>
      } else {
        <p class="caption">"Once it has a par, it can be played or sent."</p>
      }
    </div>
  </section>
}

view Appraisal() {
  live is_playable = workshop.checked is :playable(_)

  <p class="appraisal" role="status" class.playable={@is_playable}>
    <span class="last-mug">
      <SideMug
        decor={glazes.decor(LevelId.handmade(workshop.shelf_code).seed())}
        is_glazed={@is_playable}
      />
    </span>
    match workshop.outcome {
      :refused(why) => <span id="refusal">"{why.words} "</span>
      :changed_cell(cell) => <span class="sr-only">"{describe(cell, workshop.shelf)}. "</span>
      :changed_shelf => <span class="sr-only">
        "{workshop.shelf.mugs.size.with_noun("mug", "mugs")}. "
      </span>
    }
    <strong id="worth">
      match workshop.checked {
        :playable(level) => "Par {level.par}."
        :flawed(flaw) => "{flaw.words}"
      }
    </strong>
  </p>
}
