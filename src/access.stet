// Who may see and do what. An export that takes `Staff` is for authors and editors, who share one
// world. Every other test of who the user is belongs here.
import calls
import server/backend { Staff }
import ./roles { Role }

pub fn is_author(rank: Int) -> Bool { rank >= Role.author.rank() }
pub fn is_editor(rank: Int) -> Bool { rank >= Role.editor.rank() }

pub fn check_editor(staff: Staff) {
  if not is_editor(staff.role) { fail calls.forbidden("Only an editor can do that.") }
}
