// Who is a moderator or an admin today, for the badges on their posts. A role is saved with its
// account, which a query that takes `db` can't read, so `State` keeps this copy in step.
import server/members { Members }
import ./roles { Role }
import ./state { State }

pub fn includes(db: State, user_id: Str) -> Bool { db.moderators.has(user_id) }

fn has_role(accounts: Members, user_id: Str) -> Bool {
  accounts.get(user_id) is some(account) and account.role >= Role.moderator.rank()
}

pub fn copy_role(edit db: State, accounts: Members, user_id: Str) {
  if not has_role(accounts, user_id) {
    db.moderators.remove(user_id)
  } else if not db.moderators.has(user_id) {
    db.moderators.insert(user_id, ())
  }
}

// Each start does this, since it may add an admin, and an older release may have changed a role.
pub fn copy_all_roles(edit db: State, accounts: Members) {
  for user_id in db.moderators.all().keys() + accounts.list().items.map(it => it.id) {
    copy_role(edit db, accounts, user_id)
  }
}

pub fn agree_with_roles(before: State, after: State, accounts: Members) -> Bool {
  after.moderators.all_changes(
    before.moderators,
    (user_id, _, row) => (row is not none) == has_role(accounts, user_id),
  )
}
