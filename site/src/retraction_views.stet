// Nothing is deleted from the lab's record. It's taken back, with a reason that stays beside it.
import locale
import ../../src/retractions { ShownRetraction }

pub view RetractionNote(done: Str, retraction: ShownRetraction) {
  <p class="retraction typed">
    <strong>"{done} by {retraction.by} on {locale.moment_date(retraction.at)}: "</strong>
    {retraction.reason}
  </p>
}
