// Places in the window, and what a test presses them with.

// In pixels, from the window's top left corner.
pub type Point = (F64, F64)
