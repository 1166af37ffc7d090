// The distances that every step of finding a lap goes by. They're all in meters.

// Two places that are this far apart are the same place, as far as a phone can tell.
pub const touching = 3.0

// No field is narrower than this. It could be one path that was walked both ways.
pub const min_width = 6.0

// Two passes along one path can seem to be this far apart, since the GPS drifts between them.
pub const widest_path = 8.0

// A lap that never gets farther than this from another is the same boundary.
pub const lap_drift = 12.0

// Whether the walk turns at a place is judged this far before and after it.
pub const arm = 12.0
