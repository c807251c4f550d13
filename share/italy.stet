// The lab is in Italy, so that's whose calendar says what day it is.
pub const time_zone = "Europe/Rome"
