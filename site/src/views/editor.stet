// The panel of controls beside the stage.
import widgets/tabs
import ./frame_editor { FrameEditor }

table Section | label: Str {
  frame       | "Frame & trim"
}

pub view Editor() {
  var section = Section.frame

  <section class="editor" aria-label="Design">
    <tabs.Tabs
      id="sections"
      aria-label="What to change"
      items={Section.all}
      selected={@section}
      on.select={@section = value}
    >
      view label(item) { {item.label} }
    </tabs.Tabs>
    <tabs.Panel id="sections">
      match @section {
        :frame => <FrameEditor/>
      }
    </tabs.Panel>
  </section>
}
