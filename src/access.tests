// For tests that call a handler with no server. The first migration adds this account.
pub fn first_supervisor() -> Supervisor { Supervisor { staff: Staff { id: 1 }, token_hash: none } }
