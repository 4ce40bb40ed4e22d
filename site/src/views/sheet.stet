// A sheet of paper for the workshop. Each one carries the verdict, so that a draft can't be
// mistaken for a finished design once it's printed.
import icons { Icon }
import ../rules/review { Review }
import ./checks { Verdict }

pub view Sheet(title: Str, review: Review, children: view()) {
  <div class="print-bar">
    <button class="primary" on.click={Window.print()}>
      <Icon name={icons.printer}/>"Print the {title.lower_ascii()}"
    </button>
  </div>
  <article class="paper light">
    <header>
      <hgroup><p>{title}</p><h2>{review.design.title()}</h2></hgroup>
      <Verdict review={review}/>
    </header>
    children()
  </article>
}

pub view Fact(label: Str, children: view()) {
  <div class="fact"><dt>{label}</dt><dd>children()</dd></div>
}
