// Finds the reversals that may take away work that the hire needs.

import ./ledger { TaskId }

// A reversal that mustn't overlap the planned task of its template, and yet may.
pub data Conflict { reversing: TaskId, planned: TaskId }
