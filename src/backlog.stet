// How much is waiting for the moderators. Every screen's header asks for this.
import server/backend { User }
import ./access
import ./flags
import ./state { State }

pub data Backlog { wordings: Int = 0, flags: Int = 0 }

export query count(user: User, db: State) -> Backlog {
  if not access.viewer(user).is_moderator { return Backlog {} }
  Backlog { wordings: db.wordings.all_by(it => it.waiting).count(), flags: flags.by_pair(db).size }
}
