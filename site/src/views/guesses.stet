// Says which of the design's weights the workshop hasn't given yet.
import ../rules/review { Review }
import ../rules/weights

pub view Guesses(review: Review) {
  names = weights.guessed(review.design, review.materials.weights).map(it => it.short_name())

  <p class="guesses hint">
    match names {
      [] => "None of this design's weights is a guess."
      [only] => "1 weight is still a guess: {only}."
      [
        ..,
        last,
      ] => "{names.size} weights are still guesses: {names[..names.size - 1].join(", ")} and {last}."
    }
  </p>
}
