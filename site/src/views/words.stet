// How the page writes its numbers.
import ../rules/contest { Score }

pub fn error_text(score: Score) -> Text { "{score.error().to_fixed(2)}°" }
