// The room that things take up on the floor plan, in pixels from the point where they stand.
import ./area { Area }

pub const booth = Area { left: -70, top: -52, right: 70, bottom: 22 }

// A person, with their name under them and their countdown over them.
pub const token = Area { left: -36, top: -72, right: 36, bottom: 20 }
