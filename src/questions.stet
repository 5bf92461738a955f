// The questions that are asked before something is lost for good. A question covers the screen's
// keys, and takes the next key as its answer.
import extra/tui { Key }
import ./game { Game }
import ./sheet { Sheet }

// The columns are the words for the two answers.
pub table Question | yes: Str     | other_keys: Str | no: Str {
  quit             | "quit"       | "Any other key" | "stay"
  show_answer      | "show"       | "Other keys"    | "no"
  waste_earnings   | "throw away" | "Other keys"    | "no"
}

pub fn is_yes(key: Key) -> Bool { key is :char('y' | 'Y') }

// The game ignores keys with Ctrl or Shift, such as Ctrl-L and Shift-Tab, so a question outlasts
// them. The one about earnings is stricter, since its rule is that every key but `y` takes it away.
pub table outlasts_modified_keys(question: Question) -> Bool {
  :quit or :show_answer => true
  :waste_earnings       => false
}

fn Question.text(self, game: Game) -> Text {
  match self {
    :quit => "Quit? The garden isn't saved."
    :show_answer => "Show an answer? Then this commission earns nothing."
    :waste_earnings =>
      "Throw away {game.unsown_earnings().with_noun("seed", "seeds")} that you earned?"
  }
}

pub fn Question.draw(self, game: Game, edit page: Sheet) {
  page.ask(@text(game), [("y", @yes), (@other_keys, @no)])
}
