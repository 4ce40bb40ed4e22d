// The line at the top of every printed page, since pages go to different benches.
import ../rules/review { Review }
import ./checks { Mark }

pub view RunningHead(review: Review) {
  <div class="running-head">
    <p><span>{review.design.title()}</span><Mark review={review}/></p>
  </div>
}
