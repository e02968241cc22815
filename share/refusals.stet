// What the server and the page both say, whichever of them notices first.
pub const another_fault = "Another fault has been found. Sort the tray for that too."
