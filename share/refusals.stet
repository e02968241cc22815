// What the server and the page both say, whichever of them notices first.
pub const another_fault = "Another fault has been found. Sort the tray for that too."

pub fn struck_out_tray(number: Int) -> Text {
  "Tray {number} was struck out. Enter the number of the tray that the part really came from."
}
