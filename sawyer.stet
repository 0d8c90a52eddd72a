// Chooses where to cut a board while it's still being scanned.

pub module
