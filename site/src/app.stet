import widgets/dialog
import widgets/shortcuts { Command }
import widgets/toasts
import widgets/tooltips
import ./rules/shelf
import ./state/earlier_designs
import ./state/studio
import ./undo_keys
import ./views/checks { Checks }
import ./views/editor { Editor }
import ./views/running_head { RunningHead }
import ./views/stage { Showing, Stage }
import ./views/top_bar { TopBar }

// A slip can't cost a design.
claim before shelf.remove(_, _) { dialog.confirm returned true }

// Nor can opening another.
claim before studio.replace_design(replaced, _) {
  earlier_designs.try_to_keep(replaced) returned true or dialog.confirm returned true
}

type Shortcut = undo | redo

const commands = [
  Command { id: Shortcut.undo, label: "Undo", keys: "mod+z" },
  Command { id: Shortcut.redo, label: "Redo", keys: "mod+shift+z" },
]

view Page(edit show: Showing = :dancer) at "/" {
  var listener = shortcuts.Listener()

  fn press(key: KeyEvent) {
    if undo_keys.is_in_workshops_field() { return }
    shortcut = @listener.press(key, commands) else return
    match shortcut {
      :undo => studio.undo_change()
      :redo => studio.redo_change()
    }
  }

  <div class="app dark" on.keydown={press(event)} on.mount={undo_keys.confine_browsers_undo()}>
    <RunningHead review={studio.review}/>
    <TopBar/>
    if studio.is_design_lost {
      <p class="lost alert warning" role="alert">
        "Your saved design couldn't be read, so this is an example. If you saved a copy, open that file."
      </p>
    }
    if earlier_designs.are_lost {
      <p class="lost screen-only alert warning" role="alert">
        "Your earlier designs couldn't be read. If you saved copies, open those files."
      </p>
    }
    <main class="workbench">
      <Editor/>
      <Stage showing={edit @show}/>
      <Checks review={studio.review} on.show_gaps={@show = :silhouette}/>
    </main>
    <dialog.ConfirmDialog/>
    <toasts.ToastList/>
    <tooltips.Tooltips/>
  </div>
}
