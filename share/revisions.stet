// What the server adds to the drafts' revision for each change that could alter them. A director's
// screen adds the same for each ruling of their own, and so tells those from anyone else's change.
pub const revision_step = 1
