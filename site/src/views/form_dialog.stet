import router
import widgets/dialog

// A dialog that no stray click, Escape or reload can empty of what has been typed.
pub view FormDialog(label: Str, is_changed: Bool, on.close, children: view()) {
  task guard_draft {
    run while is_changed

    await router.ask_before_leaving("Discard what you typed?")
  }

  action leave() {
    skip if running

    if is_changed {
      may_discard = await dialog.confirm(
        "Discard what you typed?",
        accept: "Discard",
        decline: "Keep typing",
        is_destructive: true,
      )
      if not may_discard { return }
    }

    await on.close()
  }

  <dialog.AlertDialog aria-label={label} on.close={leave()}>children()</dialog.AlertDialog>
}
