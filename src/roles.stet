// What each member may do. A role includes the ones before it.
import json { Json }
import server/verbs

// A member is saved with the position of their role, so a new one can only go at the end.
pub type Role = technician | engineer | admin
pub Role is Json

pub type Engineer = verbs.HasRole<Text, 1>

pub fn is_engineer(saved_role: Int) -> Bool { saved_role >= Int(Role.engineer) }
