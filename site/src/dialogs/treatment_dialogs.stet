// The dialog in which a sign-off is revoked.
import ../../../src/sign_offs
import ../../../src/treatments { Treatment }
import ./shells { ReasonDialog }

pub view RevokeDialog(treatment: Treatment, on.close) {
  <ReasonDialog
    heading="Revoke this sign-off?"
    verb="Revoke sign-off"
    on.confirm={await Server.sign_offs.revoke(treatment.area_id, treatment.number, value)}
    on.close={on.close()}
  >
    "{treatment.method}, for {treatment.minutes} min, will be withdrawn from use, and this area will have no treatment."
  </ReasonDialog>
}
