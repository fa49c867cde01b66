// The entrants that the page compares, with their names.
import ./blend { Blend }
import ./briefing { Entrant, plain_average }
import ./contest { Contest, Scope }
import ./models { Model }
import ./ranking { Placing, ranked }
import ./rulebook { entered_as, is_ranking, is_score_of }
import ./shelf { Saved, Shelf }

pub type Rival = draft(Blend) | saved(Saved) | fitted(Blend) | average | persistence | model(Model)

pub fn Rival.entrant(self) -> Entrant {
  claim result == entered_as(self)

  match self {
    :draft(blend) | :fitted(blend) => :blend(blend)
    :saved(saved) => :blend(saved.blend)
    :average => :blend(plain_average)
    :persistence => :persistence
    :model(model) => :blend(Blend.alone(model))
  }
}

pub fn Rival.label(self) -> Text {
  match self {
    :draft(_) => "Your blend"
    :saved(saved) => saved.name
    :fitted(_) => "Fitted blend"
    :average => "Plain average"
    :persistence => "Tomorrow = today"
    :model(model) => model.label
  }
}

// The draft is left out if it's one of the saved blends, so that it isn't ranked twice.
pub fn leaderboard_rivals(shelf: Shelf, draft: Blend) -> List<Rival> {
  spec is_saved = any saved in shelf.blends { saved.blend == draft }
  claim result
    == [Rival.average, :persistence]
      + shelf.blends.map(saved => Rival.saved(saved))
      + if is_saved { [] } else { [Rival.draft(draft)] }

  var all: List<Rival> = [:average, :persistence]
  for saved in shelf.blends { all.push(:saved(saved)) }
  if shelf.name_of(draft) is none { all.push(:draft(draft)) }
  all
}

// Ranks the rivals on one part of the contest.
pub fn placings(contest: Contest, rivals: [Rival], scope: Scope) -> List<Placing<Rival>> {
  claim is_permutation(result.map(placing => placing.entry), rivals) and is_ranking(result)

  // Each score is the one that the rival's own settings earn, on days that the year alone decides.
  claim every placing in result {
    is_score_of(contest.year, entered_as(placing.entry), scope, placing.score)
  }

  // Nobody is placed level with or behind a worse forecaster, or is scored on fewer forecasts. This
  // is the harm that the rules above are there to prevent, so it's stated without them.
  claim every a in result {
    every b in result {
      a.score.count == b.score.count and (a.place < b.place) == (a.score.squares < b.score.squares)
    }
  }

  ranked(rivals, rival => contest.score(rival.entrant(), scope: scope))
}
