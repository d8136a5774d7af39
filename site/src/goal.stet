import json { Json }

// Somewhere that's on her list. A sight is known by its position in the county's.
pub type Goal = sight(Size) | home
pub Goal is Json
