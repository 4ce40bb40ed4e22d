// Opens an example, a file or an earlier design in place of the one in use. Undo doesn't outlast a
// reload, so that could cost a design. The three steps here see that it never does without a yes.
import widgets/dialog
import widgets/toasts
import ../rules/design { Design }
import ./earlier_designs
import ./studio

pub action open(design: Design) {
  queue if running

  loop {
    // 1. The design at stake is the one that was saved last, even if this tab missed that save.
    mine = studio.latest_design()
    if mine == design { return }

    // 2. It's kept where a reload will find it, or else its owner agrees to lose it.
    if not earlier_designs.try_to_keep(mine) {
      is_sure = await dialog.confirm(
        "Open {design.title()} and lose {mine.title()}?",
        detail: "This browser can't save it under Earlier designs. To keep it, cancel and use Save a copy.",
        accept: "Open anyway",
        is_destructive: true,
      )

      if not is_sure { return }
    }

    // 3. Only that design is replaced. If another tab has changed it meanwhile, this starts over.
    if studio.latest_design() == mine {
      // Even one that couldn't be kept is listed until a reload.
      earlier_designs.put_aside(mine)
      studio.replace_design(mine, design)
      toasts.show("Opened {design.title()}. Undo brings back {mine.title()}.")
      return
    }
  }
}
