// The line on the bench that says what has happened, or what to do next.
import ../game
import ../rules/chain { Cause }
import ../rules/crossing
import ../rules/solver { Answer }

table jam_message(cause: Cause, body_stays_on: Bool) -> Str {
  :off_shelf | true  => "The marked mug's handle would go off the shelf."
  :off_shelf | false => "The marked mug would go off the shelf."
  :two_ways  | _     => "The marked mug would have to move in two ways at once."
  :same_cell | _     => "The marked mug would end up in the same cell as another."
}

fn hint_message(answer: Answer) -> Text {
  match answer {
    :way(twists) => {
      (first, left) = (twists[0], twists.size.with_noun("twist", "twists"))
      "Twist the ringed mug {first.spin.name}. Room is {left} away."
    }
    :dead_end => "There's no way to make room from here. Undo a twist or two."
    :gave_up => "No short way was found from here. Undo a twist or two."
  }
}

// `aside` is only for a screen reader, which can't see the mug that the words point to.
pub data Advice { words: Text, aside: Text = "" }

pub fn advice() -> Advice {
  if game.outlook is some(outlook) and outlook.jam is some(jam) {
    body_stays_on = crossing.find(game.shelf, outlook)?.body_stays_on else true
    opening = if game.is_jammed { "Jammed!" } else { "That way jams." }
    return Advice {
      words: "{opening} {jam_message(jam.cause, body_stays_on)}",
      aside: "The marked mug is mug {jam.mug + 1}.",
    }
  }

  if game.hint is some(answer) {
    aside = if answer is :way(twists) { "The ringed mug is mug {twists[0].mug + 1}." } else { "" }
    return Advice { words: hint_message(answer), aside }
  }

  if game.room is not none { return Advice { words: "There's room for one more!" } }
  if game.selected is none { return Advice { words: "Pick a mug to twist." } }
  Advice { words: "Press an arrow, or drag the handle round." }
}
