// The dialog in which someone is invited.
import ../../../src/people
import ../../../src/roles { Role }
import ../field { Field }
import ../words
import ./shells { FormButtons, FormDialog }

pub view InviteDialog(on.close) {
  <FormDialog heading="Invite someone to the lab" on.close={on.close()}>
    <form
      on.submit={
        await Server.people.invite(form)
        await on.close()
      }
    >
      <Field label="Their name" name="name" required autocomplete="off"/>
      <Field label="Their email" name="email" type="email" required autocomplete="off"/>
      <label>
        "Their role"
        <select name="role">
          for role in Role.all {
            <option value={role}>{words.role_title(role)}</option>
          }
        </select>
      </label>
      <p class="muted">{Role.all.map(role => Text(words.duties(role))).join(" ")}</p>
      <FormButtons label="Invite" on.cancel={on.close()}/>
    </form>
  </FormDialog>
}
