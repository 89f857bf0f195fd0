// Puts problems and their remedies into words. A layer's title may be singular or plural, so each
// sentence is worded to suit both.
import ./breakage { most_blanks }
import ./layers { Layer }
import ./problems { Problem, top_of }
import ./remedies { Remedy }
import ./wording { degrees, joined, titles }

pub fn headline(problem: Problem) -> Text {
  match problem {
    :upside_down(layer) => "The range for {layer.title()} is upside down"
    :circle(_) => "These layers go round in a circle"
    :too_hot(chain) => "Firing {top_of(chain).title()} would ruin {chain[0].title()}"
    :against_wish(wish, layers) => "{titles(layers)} can't go in a {wish.name}"
    :too_many_blanks(piece) => "{piece.title()} would take too many blanks"
    :on_no_piece(layer) => "No piece has {layer.title()}"
    :same_title(title) => "Two layers are called {title}"
    :same_piece_title(title) => "Two pieces are called {title}"
    :missing(:customer) => "Enter the customer's name"
    :missing(:layers) => "Add a layer of decoration"
    :missing(:pieces) => "Add the pieces that are wanted"
    :missing(:piece_name) => "Give every piece a name"
    :missing(:lettering) => "Enter the letters for the cypher"
  }
}

pub fn detail(problem: Problem) -> Text? {
  match problem {
    :upside_down(layer) =>
      "It can't both reach {degrees(layer.low)} and stay within {degrees(layer.high)}."
    :circle(chain) => "The order has {stacking(chain + [chain[0]])}. So none can go on first."
    :too_hot(chain) => clash_detail(chain)
    :against_wish(:dishwasher, _) =>
      "The customer wants to use one, and its detergent would wear the decoration away."
    :against_wish(:microwave, _) => "The customer wants to use one, and the metal would spark."
    :too_many_blanks(_) =>
      "It would take over {most_blanks.with_commas()}. Check the quantity and the expected losses."
    :on_no_piece(_) => "Tick it for at least one piece, or remove it."
    :same_title(_) | :same_piece_title(_) => "Rename one, so that the shop can tell them apart."
    :missing(_) => none
  }
}

fn clash_detail(chain: [Layer]) -> Text {
  (ruined, hottest) = (chain[0], top_of(chain))
  "The order has {stacking(chain)}. So {ruined.title()} would be on the ware when the kiln reaches "
    + "{degrees(hottest.low)} for {hottest.title()}, and can stand only {degrees(ruined.high)}."
}

fn stacking(chain: [Layer]) -> Text {
  joined(List.filled_by(chain.size - 1, at => "{chain[at + 1].title()} over {chain[at].title()}"))
}

pub fn offer(remedy: Remedy) -> Text {
  match remedy {
    :turn_over(upper, lower) => "Put {lower.title()} over {upper.title()} instead"
    :keep_clear(upper, lower) => "Keep {upper.title()} clear of {lower.title()}"
    :substitute(layers, material) => "Use {material.label.lower_ascii()} for {titles(layers)}"
    :swap_ends(_) => "Swap the two heats"
    :waive(wish) => "The customer will do without a {wish.name}"
    :remove(layer) => "Remove {layer.title()}"
  }
}
