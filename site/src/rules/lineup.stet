// The entrants that the page compares, with their names.
import ./blend { Blend }
import ./briefing { Entrant, plain_average }
import ./contest { Contest, Scope, Score }
import ./models { Model }
import ./shelf { Saved }

pub type Rival = draft(Blend) | saved(Saved) | average | persistence | model(Model)

pub fn Rival.entrant(self) -> Entrant {
  match self {
    :draft(blend) => :blend(blend)
    :saved(saved) => :blend(saved.blend)
    :average => :blend(plain_average)
    :persistence => :persistence
    :model(model) => :blend(Blend.alone(model))
  }
}

pub fn Rival.label(self) -> Text {
  match self {
    :draft(_) => "Your blend"
    :saved(saved) => saved.name
    :average => "Plain average"
    :persistence => "Tomorrow = today"
    :model(model) => model.label
  }
}

pub data Placing { rival: Rival, place: Int, score: Score }

// Ranks the rivals, best first. Those that tie stay in the order that they were given.
pub fn placings(contest: Contest, rivals: [Rival], scope: Scope) -> List<Placing> {
  claim result.size == rivals.size
  claim every rival in rivals {
    any placing in result { placing.rival == rival }
  }

  claim every placing in result {
    placing.score == contest.score(placing.rival.entrant(), scope: scope)
  }

  claim every placing in result {
    placing.place == 1 + result.count(other => other.score.squares < placing.score.squares)
  }

  claim every i in 1..result.size { result[i - 1].score.squares <= result[i].score.squares }

  standings = contest.rank(rivals.map(rival => rival.entrant()), scope)
  var placed = List.filled_by(rivals.size, i => {
    Placing { rival: rivals[i], place: standings[i].place, score: standings[i].score }
  })

  placed.sort_by(placing => placing.score.squares)
  placed
}
