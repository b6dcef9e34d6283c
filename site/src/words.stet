// What the page calls things.
import ./catalog { WindowId }
import ./geometry/pattern { Pattern }
import ./logic/board { Board }
import ./logic/glass { Blend, Glass }
import ./logic/hint { Deduction }
import ./logic/rules { Obstacle, Rules }
import ./logic/solver { Reason }

pub fn capitalized(text: Str) -> Text { text[..1].upper_ascii() + text[1..] }

pub fn window_title(id: WindowId) -> Text { "{capitalized(id.frame.name)} {id.number}" }

pub fn patch_letter(index: Size) -> Text { "ABCDEFGHIJKLMNOPQRSTUVWXYZ"[index..index + 1] }

pub fn recipe(blend: Blend) -> Text { "{blend.first.name} + {blend.second.name}" }

// Each sheet's panes are counted from 1, from the top down.
fn pane_number(pattern: Pattern, pane: Size) -> Int {
  pane - pattern.panes_of(pattern.side_of(pane))[0] + 1
}

pub fn pane_name(pattern: Pattern, pane: Size) -> Text {
  "{pattern.side_of(pane).name} pane {pane_number(pattern, pane)}"
}

// All that the drawing says about a pane, for someone who can't see it.
pub fn surroundings(pattern: Pattern, rules: Rules, pane: Size) -> Text {
  neighbors = rules.neighbors[pane].map(other => "{pane_number(pattern, other)}").join(", ")
  var text = "Next to {neighbors}."
  for index, clue in rules.clues {
    partner = clue.partner(pane) else continue
    text.add(
      " Patch {patch_letter(index)}, {recipe(clue.blend)}, with {pane_name(pattern, partner)}."
    )
  }

  text
}

pub fn contents(board: Board, pane: Size) -> Text {
  if board.placed[pane] is some(glass) { return glass.name }
  if board.trial is some(open) and open.step_in(pane) is some(index) {
    kind = if open.is_guess(index) { ", a guess" } else if index > 0 { ", forced" } else { "" }
    return "{open.steps[index].glass.name}, step {index + 1}{kind}"
  }

  notes = board.notes[pane]
  if notes.is_empty() { "empty" } else { "maybe {either(notes)}" }
}

pub fn either(glasses: [Glass]) -> Text { glasses.map(glass => "{glass.name}").join(" or ") }

// A piece of a sentence. A pane is seen as its number, and a screen reader also gets its name.
pub type Phrase = plain(Text) | pane(Size)

// A sentence for each reason in a hint. Glasses that fail for the same reason share one.
pub fn objections(deduction: Deduction, rules: Rules) -> List<List<Phrase>> {
  var by_reason = Map<List<Phrase>, List<Glass>>()
  for (glass, reason) in deduction.objections {
    by_reason.get_or_insert(because(glass, reason, rules), []).push(glass)
  }

  by_reason.map(
    (reason, glasses) => [Phrase.plain("Not {either(glasses)}: ")] + reason + [Phrase.plain(".")]
  )
}

fn because(glass: Glass, reason: Reason, rules: Rules) -> List<Phrase> {
  match reason {
    :blocked(obstacle) => [:plain(objection(glass, obstacle, rules))]
    :dead_end(forced, stuck) => {
      var phrases = List<Phrase>()
      for i, move in forced {
        lead = if i == 0 { "that would force " } else { "then " }
        phrases.extend([:plain(lead), :pane(move.pane), :plain(" to be {move.glass.name}, ")])
      }

      if not forced.is_empty() { phrases.push(:plain("and ")) }
      phrases.extend([:plain("no glass would fit "), :pane(stuck)])
      phrases
    }
  }
}

pub fn objection(glass: Glass, obstacle: Obstacle, rules: Rules) -> Text {
  match obstacle {
    :neighbor(_) => "it shares an edge with a {glass.name} pane"
    :clue(index) if rules.clues[index].blend.has(glass) =>
      "patch {patch_letter(index)} gets its {glass.name} from the other sheet"
    :clue(index) => "patch {patch_letter(index)} is {recipe(rules.clues[index].blend)}"
  }
}

// A pane, by the number that the hint shows on it.
pub fn tag(deduction: Deduction, pane: Size) -> Text {
  index = deduction.panes_mentioned().find(pane) else panic("a dead end's panes are all mentioned")
  "#{index + 1}"
}
