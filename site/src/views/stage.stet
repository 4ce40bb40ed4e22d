// The middle of the page, which shows the design in one way at a time.
import widgets/tabs
import ../studio
import ./fitting { Fitting }
import ./plan { Plan }

pub table Showing | label: Str {
  dancer          | "Dancer"
  silhouette      | "Silhouette"
}

pub view Stage(edit showing: Showing) {
  <section class="stage" aria-label="Result">
    <tabs.Tabs
      id="stage"
      aria-label="What to show"
      items={Showing.all}
      selected={@showing}
      on.select={@showing = value}
    >
      view label(item) { {item.label} }
    </tabs.Tabs>
    <tabs.Panel id="stage">
      match @showing {
        :dancer => <Fitting/>
        :silhouette => <Plan review={studio.review}/>
      }
    </tabs.Panel>
  </section>
}
