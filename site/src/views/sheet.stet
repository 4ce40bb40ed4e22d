// A sheet of paper for the workshop. Each one carries the verdict, so that a draft can't be
// mistaken for a finished design once it's printed.
import icons { Icon }
import ../rules/review { Review }
import ../units { kilograms }
import ./checks { Verdict }
import ./guesses { Guesses }

pub view Sheet(title: Str, review: Review, children: view()) {
  <div class="print-bar">
    <button class="primary" on.click={Window.print()}>
      <Icon name={icons.printer}/>"Print the {title.lower_ascii()}"
    </button>
  </div>
  <article class="paper light">
    <header>
      <hgroup><p>{title}</p><h2>{review.design.title()}</h2></hgroup>
      <Verdict review={review}/>
    </header>
    <div><Basis review={review}/><Guesses review={review}/></div>
    children()
  </article>
}

// The verdict has no safety margin but the one that a workshop puts in these numbers.
view Basis(review: Review) {
  workshop = review.workshop

  <ul class="basis">
    <li>"Weight "<b>{kilograms(review.weight)}</b>", limit {kilograms(workshop.weight_limit)}"</li>
    <li>
      "Backward pull "<b>{kilograms(review.pull)}</b>", limit {kilograms(workshop.pull_limit)}"
    </li>
    <li>"Headwind "<b>"{workshop.headwind} km/h"</b></li>
    <li class="hint">"Gusts and dancing aren't counted."</li>
  </ul>
}

// A row of large Facts.
pub view Totals(children: view()) {
  <dl class="totals">children()</dl>
}

pub view Fact(label: Str, children: view()) {
  <div class="fact"><dt>{label}</dt><dd>children()</dd></div>
}
