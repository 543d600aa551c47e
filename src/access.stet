// Who is calling, and which rows they may reach.
import json { Json }

// In order of rank, since the library knows a role by its number.
pub type Role = driver | staff | admin
pub Role is Json
