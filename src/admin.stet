// The admin's account, which the operator names in the settings.
import server/members
import server/saved_state { Draft }
import ./state { admin_role, database }

// Adds the admin, unless ADMIN_NAME is unset or is already an account's name. A new admin takes the
// place of all the earlier ones, in the same change.
pub fn add_from_env() {
  members.add_admin_from_env_with(
    "ADMIN_NAME",
    "ADMIN_PASSWORD",
    database,
    role: admin_role,
    (Draft { state, tx }, admin) => {
      for account in tx.members.list().items {
        if account.role >= admin_role and account.id != admin.id {
          members.set_role(edit tx, account.id, 0, members.allowed_by_app(), database)
        }
      }

      // Whoever had an earlier admin's password may have made these.
      state.invitations.clear()
    },
  )
}
