// The bills that the player posts, to promise a town for the next week.
import ./towns { Town }

// A bill in the week that it names.
pub data Bill { town: Town }
