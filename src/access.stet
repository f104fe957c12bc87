// Who may see and do what.

// Everyone who signs up has role 0, and a higher role includes the lower ones.
pub const agent_role = 1
pub const principal_role = 2
