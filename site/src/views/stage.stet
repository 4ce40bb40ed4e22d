// The middle of the page, which shows the design in one way at a time.
import widgets/tabs
import ../state/studio
import ./assembly_card { AssemblyCard }
import ./avenue_report { AvenueReport }
import ./dye_order { DyeOrder }
import ./fitting { Fitting }
import ./load_report { LoadReport }
import ./flat_view { FlatView }
import ./shopping_list { ShoppingList }

pub table Showing | label: Str {
  dancer          | "Dancer"
  silhouette      | "Silhouette"
  load            | "Load"
  avenue          | "Avenue"
  card            | "Assembly card"
  dye             | "Dye order"
  shopping        | "Shopping list"
}

pub view Stage(edit showing: Showing) {
  <section class="stage" aria-label="Result">
    <tabs.Tabs
      id="stage"
      aria-label="What to show"
      items={Showing.all}
      selected={@showing}
      on.select={@showing = value}
    >
      view label(item) { {item.label} }
    </tabs.Tabs>
    // The key scrolls each panel back to its top.
    <tabs.Panel id="stage" key={@showing}>
      match @showing {
        :dancer => <Fitting/>
        :silhouette => <FlatView/>
        :load => <LoadReport review={studio.review}/>
        :avenue => <AvenueReport review={studio.review}/>
        :card => <AssemblyCard review={studio.review}/>
        :dye => <DyeOrder review={studio.review}/>
        :shopping => <ShoppingList review={studio.review}/>
      }
    </tabs.Panel>
  </section>
}
