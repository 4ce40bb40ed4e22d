// Opens examples, opens and removes earlier designs, and saves and opens designs as files.
import browser
import icons { Icon }
import json
import uploads
import widgets/dialog
import widgets/menus
import widgets/toasts
import ../rules/design { Design }
import ../rules/examples
import ../state/earlier_designs
import ../state/opening
import ../state/studio
import ./plan { Thumbnail }

pub view DesignsMenu() {
  <menus.Menu class="ghost" aria-label="Examples">
    view label() {
      <Icon name={icons.sparkles}/><span class="wide-only not-sideways">"Examples"</span>
    }
    for index, design in examples.all key index { <Choice design={design}/> }
  </menus.Menu>
  if not earlier_designs.all.is_empty() {
    <menus.Menu class="ghost icon" aria-label="Earlier designs" data-tip="Earlier designs">
      view label() { <Icon name={icons.archive}/> }
      for index, design in earlier_designs.all key index {
        <div class="earlier" role="none">
          <Choice design={design}/>
          <menus.MenuItem aria-label="Remove {design.title()}" on.click={ask_to_remove(design)}>
            <Icon name={icons.trash_2}/>
          </menus.MenuItem>
        </div>
      }
    </menus.Menu>
  }
  <uploads.FileButton
    class="ghost"
    aria-label="Open a file"
    accept=".json"
    multiple={false}
    on.files={for file in value { open_file(file) }}
  >
    <Icon name={icons.folder_open}/><span class="wide-only not-sideways">"Open a file"</span>
  </uploads.FileButton>
  <button class="ghost" aria-label="Save a copy" on.click={save()}>
    <Icon name={icons.download}/><span class="wide-only not-sideways">"Save a copy"</span>
  </button>
}

view Choice(design: Design) {
  <menus.MenuItem on.click={opening.open(design)}>
    <Thumbnail design={design}/>{design.title()}
  </menus.MenuItem>
}

action ask_to_remove(design: Design) {
  skip if running

  is_sure = await dialog.confirm(
    "Remove {design.title()} from Earlier designs?",
    detail: "This can't be undone.",
    accept: "Remove",
    is_destructive: true,
  )

  if is_sure { earlier_designs.remove(design) }
}

action open_file(file: File) {
  queue if running

  if await Files.read_text(file) is some(text) and json.try_decode<Design>(text) is some(design) {
    opening.open(design)
  } else {
    toasts.show("That file isn't a backpiece design.", kind: :error)
  }
}

fn save() {
  Files.download(File([json.encode(studio.design)], "{studio.design.title()}.json"))
}
