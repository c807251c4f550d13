// Nothing is deleted from the lab's record. It's taken back, with a reason that stays beside it.
import locale
import ../../src/records { Reason }
import ../../src/retractions { ShownRetraction }
import ./layout { FormButtons, FormDialog }

// The children say what will follow from it.
pub view ReasonDialog(heading: Str, verb: Str, children: view(), on.confirm: Reason, on.close) {
  fn confirm(reason: Reason) {
    await on.confirm(reason)
    await on.close()
  }

  <FormDialog heading={heading} on.close={on.close()}>
    <form on.submit={await confirm(form)}>
      <p>children()</p>
      <label>"Your reason" <textarea name="reason" required></textarea></label>
      <FormButtons label={verb} is_destructive={true} on.cancel={on.close()}/>
    </form>
  </FormDialog>
}

pub view RetractionNote(done: Str, retraction: ShownRetraction) {
  <p class="retraction typed">
    <strong>"{done} by {retraction.by} on {locale.moment_date(retraction.at)}: "</strong>
    {retraction.reason}
  </p>
}
