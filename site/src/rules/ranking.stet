// Turns scores into places. Every ranking on the page is made here.
import fields
import ./contest { Score }
import ./rulebook { is_ranking }

// `entry` is whoever or whatever is ranked, and `score` is the one that decides its place.
pub data Placing<T> { entry: T, place: Int, score: Score }
pub Placing<T: fields.Fields> is fields.Fields

// Ranks the entries, best first. Those that tie stay in the order that they were given.
pub fn ranked<T: Copy + Equal>(entries: [T], score_of: fn(T) -> Score) -> List<Placing<T>> {
  claim is_permutation(result.map(placing => placing.entry), entries)
  claim every placing in result { placing.score == score_of(placing.entry) }
  claim is_ranking(result)

  scores = entries.map(score_of)
  var placed = List.filled_by(entries.size, i => Placing {
    entry: entries[i],
    place: 1 + scores.count(other => other.squares < scores[i].squares),
    score: scores[i],
  })

  placed.sort_by(placing => placing.score.squares)
  placed
}
