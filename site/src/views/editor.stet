// The panel of controls beside the stage.
import widgets/tabs
import ./frame_editor { FrameEditor }
import ./ring_editor { RingEditor }
import ./workshop_form { WorkshopForm }

table Section | label: Str {
  rings       | "Rings"
  frame       | "Frame & trim"
  workshop    | "Workshop"
}

pub view Editor() {
  var section = Section.rings

  <section class="editor" aria-label="Design">
    <tabs.Tabs
      id="sections"
      aria-label="What to change"
      items={Section.all}
      selected={@section}
      on.select={@section = value}
    >
      view label(item) { {item.label} }
    </tabs.Tabs>
    <tabs.Panel id="sections">
      match @section {
        :rings => <RingEditor/>
        :frame => <FrameEditor/>
        :workshop => <WorkshopForm/>
      }
    </tabs.Panel>
  </section>
}
