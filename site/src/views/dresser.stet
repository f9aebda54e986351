// The dresser, which has the last mug from each shelf, and from which a shelf is chosen.
import icons { Icon }
import storage
import tab
import ../days
import ../game
import ../glazes
import ../rules/daily
import ../rules/levels { Level, LevelId }
import ../saved/handmade_list
import ../saved/results
import ../saved/rounds
import ./side_mug { SideMug }
import ./stars { StarRow }

pub view Dresser(on.choose: Level) {
  var dates = days.offered()

  live earned = levels.all.map(level => results.progress.stars_on(level.id))

  // This doesn't sleep until midnight, since the device may sleep too, or change its clock or zone.
  task follow_the_date {
    run while tab.visible

    loop {
      @dates = days.offered()
      await sleep(20s)
    }
  }

  <p id="totals">
    "{@earned.count(stars => stars > 0)} of {@earned.size} shelves fired, "
    "with {@earned.sum()} of {@earned.size * 3} stars."
  </p>
  <div class="dresser">
    for i, level in levels.all key i {
      <Nook id={level.id} label="{i + 1}. {level.name}" on.choose={on.choose(level)}/>
    }
  </div>
  <h3>"Daily firings"</h3>
  <div class="dresser">
    for ago, date in @dates key date.day_number() {
      <Nook id={:daily(date)} label={day_label(ago)} on.choose={on.choose(daily.level(date))}/>
    }
  </div>
  <Handmade on.choose={on.choose(value)}/>
}

view Handmade(on.choose: Level) {
  var shelves = handmade_list.all()

  live other_pages =
    storage.watch(handmade_list.key_prefix, on.outside_change: @shelves = handmade_list.all())

  fn remove(id: LevelId) {
    game.remove_handmade(id)
    @shelves.retain(level => level.id != id)
  }

  // This takes the focus from a shelf that's removed.
  <section id="handmade" aria-label="Handmade" tabindex="-1">
    <h3>"Handmade"</h3>
    if @shelves.is_empty() {
      <p class="muted">"A shelf that you play from the workshop, or from a link, is kept here."</p>
    } else {
      <div class="dresser">
        for i, level in @shelves key level.id.saved_name() {
          <div class="cubby">
            <Nook id={level.id} label={level.name} on.choose={on.choose(level)}/>
            <RemoveButton name={level.name} on.remove={remove(level.id)}/>
            if i == @shelves.size - 1 { <span class="bare-plank"></span> }
          </div>
        }
      </div>
    }
  </section>
}

view RemoveButton(name: Str, on.remove) {
  <button class="remove plain" aria-label="Remove {name}" on.click={on.remove()}>
    <Icon name={icons.trash_2}/>"Remove"
  </button>
}

table day_label(ago: Int) -> Text {
  0    => "Today"
  1    => "Yesterday"
  else => "{ago} days ago"
}

view Nook(id: LevelId, label: Str, on.choose) {
  var twists = twists_kept(id)

  live stars = results.progress.stars_on(id)
  live kept: Text? = if @twists > 0 { @twists.with_noun("twist", "twists") } else { none }
  live other_pages = storage.watch(rounds.key_of(id), on.outside_change: @twists = twists_kept(id))

  <button
    class="nook plain"
    aria-label={spoken_label(label, @stars, @kept)}
    aria-current={game.level.id == id}
    on.click={on.choose()}
  >
    <span class="stand" class.unfired={@stars == 0}>
      <SideMug decor={glazes.decor(id.seed())} is_glazed={@stars > 0}/>
    </span>
    if @kept is some(kept) { <span class="kept">{kept}</span> }
    <span class="tag">{label}<StarRow earned={@stars}/></span>
  </button>
}

fn spoken_label(label: Str, stars: Int, kept: Text?) -> Text {
  with_stars = "{label}, {stars} of 3 stars"
  if kept is some(twists) { "{with_stars}, {twists} kept" } else { with_stars }
}

// The count that the shelf would resume with.
fn twists_kept(id: LevelId) -> Int {
  // A day's shelf takes a while to pack, so that's only done if there's a round to check.
  if rounds.read(id) is none { return 0 }
  level = match id {
    :numbered(number) => levels.all[number - 1]
    :daily(date) => daily.level(date)
    :handmade(code) => handmade_list.find(code) else return 0
  }

  rounds.resume(level).now.twists
}
