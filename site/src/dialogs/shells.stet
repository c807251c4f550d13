// What the dialogs are made of.
import widgets/dialog
import ../../../src/records { Reason }
import ../alarm { AlarmInDialog }

// Every dialog is drawn in this, so that none hides the red bar.
pub view Modal(label: Str, on.close, children: view(), ...dialog) {
  <dialog.Dialog aria-label={label} on.close={on.close()} ...>
    <AlarmInDialog/>
    children()
  </dialog.Dialog>
}

// A dialog with a heading, which holds a form.
pub view FormDialog(heading: Str, on.close, children: view()) {
  <Modal class="form-dialog" label={heading} on.close={on.close()}>
    <h2>{heading}</h2>
    children()
  </Modal>
}

pub view FormButtons(
  label: Str,
  is_destructive: Bool = false,
  is_disabled: Bool = false,
  on.cancel,
) {
  <footer>
    <button type="button" on.click={on.cancel()}>"Cancel"</button>
    <button class={if is_destructive { "danger" } else { "primary" }} disabled={is_disabled}>
      {label}
    </button>
  </footer>
}

// Asks before something is removed. It closes at once, so any refusal is shown on the screen.
pub view RemoveDialog(name: Str, on.confirm, on.close) {
  <FormDialog heading="Remove {name}?" on.close={on.close()}>
    <form
      on.submit={
        on.close()
        await on.confirm()
      }
    >
      <FormButtons label="Remove" is_destructive={true} on.cancel={on.close()}/>
    </form>
  </FormDialog>
}

// Asks why something is being taken back. The children say what will follow from it.
pub view ReasonDialog(heading: Str, verb: Str, children: view(), on.confirm: Reason, on.close) {
  fn confirm(reason: Reason) {
    await on.confirm(reason)
    await on.close()
  }

  <FormDialog heading={heading} on.close={on.close()}>
    <form on.submit={await confirm(form)}>
      <p>children()</p>
      <label>"Your reason" <textarea name="reason" required></textarea></label>
      <FormButtons label={verb} is_destructive={true} on.cancel={on.close()}/>
    </form>
  </FormDialog>
}
