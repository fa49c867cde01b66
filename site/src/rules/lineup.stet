// The entrants that the page compares, with their names.
import ./blend { Blend }
import ./briefing { Entrant, plain_average }
import ./contest { Contest, Scope, Score }
import ./models { Model }
import ./rulebook { entered_as, is_score_of }
import ./shelf { Saved, Shelf }

pub type Rival = draft(Blend) | saved(Saved) | fitted(Blend) | average | persistence | model(Model)

pub fn Rival.entrant(self) -> Entrant {
  claim result == entered_as(self)

  match self {
    :draft(blend) | :fitted(blend) => :blend(blend)
    :saved(saved) => :blend(saved.blend)
    :average => :blend(plain_average)
    :persistence => :persistence
    :model(model) => :blend(Blend.alone(model))
  }
}

pub fn Rival.label(self) -> Text {
  match self {
    :draft(_) => "Your blend"
    :saved(saved) => saved.name
    :fitted(_) => "Fitted blend"
    :average => "Plain average"
    :persistence => "Tomorrow = today"
    :model(model) => model.label
  }
}

// The draft is left out if it's one of the saved blends, so that it isn't ranked twice.
pub fn leaderboard_rivals(shelf: Shelf, draft: Blend) -> List<Rival> {
  spec is_saved = any saved in shelf.blends { saved.blend == draft }
  claim result
    == [Rival.average, :persistence]
      + shelf.blends.map(saved => Rival.saved(saved))
      + if is_saved { [] } else { [Rival.draft(draft)] }

  var all: List<Rival> = [:average, :persistence]
  for saved in shelf.blends { all.push(:saved(saved)) }
  if shelf.name_of(draft) is none { all.push(:draft(draft)) }
  all
}

pub data Placing { rival: Rival, place: Int, score: Score }

// Ranks the rivals, best first. Those that tie stay in the order that they were given.
pub fn placings(contest: Contest, rivals: [Rival], scope: Scope) -> List<Placing> {
  claim result.size == rivals.size
  claim every rival in rivals {
    any placing in result { placing.rival == rival }
  }

  claim is_permutation(result.map(placing => placing.rival), rivals)

  // Each score is the one that the rival's own settings earn, on days that the year alone decides.
  claim every placing in result {
    is_score_of(contest.year, entered_as(placing.rival), scope, placing.score)
  }

  claim every placing in result {
    placing.score == contest.score(placing.rival.entrant(), scope: scope)
  }

  claim every placing in result {
    placing.place == 1 + result.count(other => other.score.squares < placing.score.squares)
  }

  // Nobody is placed level with or behind a worse forecaster, or is scored on fewer forecasts.
  claim every a in result {
    every b in result {
      a.score.count == b.score.count and (a.place < b.place) == (a.score.squares < b.score.squares)
    }
  }

  claim every i in 1..result.size { result[i - 1].score.squares <= result[i].score.squares }

  standings = contest.rank(rivals.map(rival => rival.entrant()), scope)
  var placed = List.filled_by(rivals.size, i => {
    Placing { rival: rivals[i], place: standings[i].place, score: standings[i].score }
  })

  placed.sort_by(placing => placing.score.squares)
  placed
}
