// The design's name, and the commands that act on all of it.
import icons { Icon }
import ../state/studio
import ./designs_menu { DesignsMenu }

pub view TopBar() {
  <header class="top-bar screen-only">
    <h1><Icon name={icons.feather}/>"Backpiece Designer"</h1>
    <input
      class="name"
      aria-label="Design name"
      placeholder="Name this design"
      maxlength="60"
      value={studio.design.name}
      on.input={studio.adjust(it => it.name = value)}
      on.blur={studio.finish_adjusting()}
    />
    <button
      class="ghost icon"
      aria-label="Undo"
      data-tip="Undo"
      disabled={not studio.can_undo}
      on.click={studio.undo_change()}
    >
      <Icon name={icons.undo_2}/>
    </button>
    <button
      class="ghost icon"
      aria-label="Redo"
      data-tip="Redo"
      disabled={not studio.can_redo}
      on.click={studio.redo_change()}
    >
      <Icon name={icons.redo_2}/>
    </button>
    <DesignsMenu/>
  </header>
}
