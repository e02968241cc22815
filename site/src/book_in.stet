// The button that books in trays which have been fetched back.
import calls { Seen }
import icons { Icon }
import widgets/dialog
import widgets/toasts
import ../../src/bookings { Arrival }
import ./words

pub view BookInButton(machine_id: Str, machine: Str, arrivals: [Arrival], on.book, ...button) {
  fn book_in() {
    // allow(unchecked-edit): the question is made from this same copy, and the server checks it.
    seen: Seen<List<Arrival>> = Seen.of(arrivals)
    trays: Text = "{words.numbered(arrivals.map(it => it.number))} of {machine}"
    parts = words.parts(arrivals.sum(it => it.parts))
    if await dialog.confirm(
      "Book in {trays}?",
      detail: "{parts} will be held for sorting.",
      accept: "Book in",
    ) {
      await Server.bookings.book_in(machine_id, seen)
      toasts.show("Booked in {trays}.", kind: :success)
      await on.book()
    }
  }

  <button disabled={arrivals.is_empty()} on.click={await book_in()} ...>
    <Icon name={icons.package_open}/>
    if arrivals.is_empty() { "Book in trays" } else { "Book in {words.trays(arrivals.size)}" }
  </button>
}
