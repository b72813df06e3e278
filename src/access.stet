// Who may do what. Everyone who is signed in was invited, and sees the whole farm. An export that's
// only for managers takes `Staff`, and every other test of who the user is belongs here.
import server/backend { User }
import ./roles { Role }

pub fn may_manage(user: User) -> Bool { user.role >= Role.manager.rank() }
