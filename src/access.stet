// Who may do what. Everyone who is signed in was invited, and sees the whole farm. An export that's
// only for managers takes `Staff`, and every other test of who the user is belongs here.
import calls
import server/backend { User }
import ./roles { Role }
import ./state { Errand, Report, State }

pub fn may_manage(user: User) -> Bool { user.role >= Role.manager.rank() }

pub fn may_withdraw(user: User, report: Report) -> Bool {
  report.scout_id == user.id or may_manage(user)
}

pub fn report_to_withdraw(db: State, user: User, id: Str) -> Report {
  report = db.reports.get(id) else fail calls.not_found("There's no such report.")
  if not may_withdraw(user, report) {
    fail calls.forbidden("Only its scout or a manager can withdraw a report.")
  }

  report
}

pub fn is_own(user: User, errand: Errand) -> Bool { errand.scout_id == user.id }
