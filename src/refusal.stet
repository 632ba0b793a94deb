// Why the manager can't do something.
import ./band { Member }

pub type Refusal =
  | wall
  | urn_too_wide
  | no_door
  | no_urn
  | nobody_here
  | stranger(Member)  // The manager hasn't chatted with them.
  | no_favour(Member)
  | no_promise(Member)
