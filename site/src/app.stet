import widgets/shortcuts { Command }
import widgets/tooltips
import ./studio
import ./views/checks { Checks }
import ./views/editor { Editor }
import ./views/plan { Plan }
import ./views/top_bar { TopBar }

type Shortcut = undo | redo

const commands = [
  Command { id: Shortcut.undo, label: "Undo", keys: "mod+z" },
  Command { id: Shortcut.redo, label: "Redo", keys: "mod+shift+z" },
]

view Page() {
  var listener = shortcuts.Listener()

  fn press(key: KeyEvent) {
    shortcut = @listener.press(key, commands) else return
    match shortcut {
      :undo => studio.undo_change()
      :redo => studio.redo_change()
    }
  }

  <div class="app dark" on.keydown={press(event)}>
    <TopBar/>
    <main class="workbench">
      <Editor/>
      <section class="stage"><Plan review={studio.review}/></section>
      <Checks review={studio.review}/>
    </main>
    <tooltips.Tooltips/>
  </div>
}
