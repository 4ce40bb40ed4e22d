// The verdict on a design, and the figures behind it.
import icons { Icon }
import ../rules/review { Problem, Review }
import ../units { kilograms, meters }

pub view Checks(review: Review, on.show_gaps) {
  workshop = review.workshop

  <aside id="checks" class="checks screen-only" aria-label="Checks">
    <div class="outcome">
      <div role="status"><Verdict review={review}/></div>
      if not review.gaps.is_empty() {
        <button class="small" on.click={on.show_gaps()}>"Show the gaps"</button>
      }
    </div>
    <Gauge label="Weight" grams={review.weight} limit={workshop.weight_limit}/>
    <Gauge label="Backward pull" grams={review.pull} limit={workshop.pull_limit}/>
    <dl class="figures">
      <Figure label="Width" amount={meters(review.extent.width())}/>
      <Figure label="Bald gaps" amount="{review.gaps.size}"/>
      <Figure label="Dancers abreast" amount="{review.formation.across}"/>
      <Figure label="Plumes in a fan" amount="{review.sockets.size}"/>
      <Figure
        label="Plumes for {workshop.dancers.with_noun("dancer", "dancers")}"
        amount={(review.sockets.size * workshop.dancers).with_commas()}
      />
      <Figure label="Bundles, with spares" amount={review.order.bundles.with_commas()}/>
    </dl>
  </aside>
}

pub view Verdict(review: Review) {
  <div class="verdict" class.ready={review.is_ready}>
    <Mark review={review}/>
    if not review.is_ready {
      <ul>
        for index, problem in review.problems key index { <li>{described(problem)}</li> }
      </ul>
    }
  </div>
}

// This is the only view that marks a design ready, on the screen or on paper.
pub view Mark(review: Review) {
  if review.is_ready {
    <strong><Icon name={icons.badge_check}/>"Ready to make"</strong>
  } else {
    <strong><Icon name={icons.triangle_alert}/>"Not ready"</strong>
  }
}

fn described(problem: Problem) -> Text {
  match problem {
    :unknown_limits => "The saved limits couldn't be read. Check the numbers under Workshop."
    :unknown_materials => "The saved materials couldn't be read. Check them under Workshop."
    :too_heavy(grams) => "It weighs {kilograms(grams)} too much."
    :pulls_too_hard(grams) => "It pulls back {kilograms(grams)} too hard."
    :bald(count) => "It has {count.with_noun("bald gap", "bald gaps")}."
    :too_wide => "It's wider than the avenue."
    :drags => "Its lowest plumes drag on the road."
    :crowded(ring, room) => "Ring {ring + 1} only has room for {room} plumes."
  }
}

// The limit is marked four fifths of the way along a gauge, which leaves room to show an excess.
const limit_percent = 80

view Gauge(label: Str, grams: Int, limit: Int) {
  <div class="gauge" class.over={grams > limit}>
    <span>{label}</span>
    <p><b>{kilograms(grams)}</b>" "<small>"limit {kilograms(limit)}"</small></p>
    <div class="track">
      <div class="level" style.width="{min(100, grams * limit_percent / limit)}%"></div>
      <div class="limit" style.left="{limit_percent}%"></div>
    </div>
  </div>
}

view Figure(label: Str, amount: Str) {
  <div><dt>{label}</dt><dd>{amount}</dd></div>
}
