// The year and the figures that follow from it alone. None of them ever changes.
import ./rules/blend { Blend }
import ./rules/briefing { plain_average }
import ./rules/contest { Contest }
import ./rules/models { Model }
import ./rules/weather { made_up_year }

pub live year = made_up_year()
pub live contest = Contest(@year)

pub live average_score = @contest.score(:blend(plain_average))
pub live persistence_score = @contest.score(:persistence)

// Each model's score with all of the share and no correction, in the order of `Model.all`.
pub live model_scores = Model.all.map(model => @contest.score(:blend(Blend.alone(model))))

pub live corrected_scores = Model.all.map(model => {
  @contest.score(:blend(Blend.alone(model).with_correction(model, true)))
})

pub live best_model =
  Model.all.min_by(model => @model_scores[Int(model)].squares) else panic("there are no models")

pub live best_model_score = @model_scores[Int(@best_model)]
