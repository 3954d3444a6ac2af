// Who may see and do what. Queries and mutations get their rows from these functions, and don't
// test the user themselves. Exports that are only for managers take `Staff` instead.
import server/backend { User }
import ./roles

pub fn is_manager(user: User) -> Bool { roles.is_manager(user.role) }
