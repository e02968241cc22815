// One tray: where it stands, how it got there, and the buttons that correct it, book it in, cancel
// its booking or sign it off.
import icons { Icon }
import ../../src/access { Correction }
import ../../src/bookings { Booked }
import ../../src/story { Event, Happening }
import ./book_in { BookInButton }
import ./cancel_booking { CancelBookingDialog }
import ./correct_tray { CorrectionDialog }
import ./shell { Shell }
import ./sign_off_tray { SignOffTrayDialog }
import ./standing { FailureRecord, OwnWarningAlert }
import ./tray_row { StageBadge }
import ./words

view TrayScreen(id: Text, number: Int) at "/machines/{id}/trays/{number}" in Shell {
  live tray = await Server.story.of_tray(id, number)
  var correcting: Correction? = none
  var cancelling: Booked? = none  // It stays as it was seen, even if the tray is booked in again.
  var signing: Booked? = none     // So does this.

  <title>"Tray {number} of {@tray.machine}"</title>
  <header>
    <hgroup>
      <h1>"Tray {number} " <StageBadge stage={@tray.stage}/></h1>
      <p>
        <a href="/machines/{id}">{@tray.machine}</a>
        " · {@tray.part} · {words.parts(@tray.arrival?.parts else @tray.subject.parts)}"
      </p>
    </hgroup>
    if @tray.corrections.has(:strike_out) {
      <button class="ghost" on.click={@correcting = :strike_out}>
        <Icon name={icons.x}/>"Strike out"
      </button>
    }
    if @tray.to_cancel is some(booked) {
      <button class="ghost" on.click={@cancelling = booked}>
        <Icon name={icons.undo_2}/>"Cancel booking"
      </button>
    }
    if @tray.to_sign_off is some(booked) {
      <button on.click={@signing = booked}><Icon name={icons.signature}/>"Sign off tray"</button>
    }
    if @tray.corrections.has(:recount) {
      <button on.click={@correcting = :recount}>
        <Icon name={icons.pencil}/>"Correct contents"
      </button>
    }
    if @tray.arrival is some(arrival) {
      <BookInButton machine_id={id} machine={@tray.machine} arrivals={[arrival]} class="primary"/>
    }
  </header>
  if @tray.stage is :to_fetch { <h2 class="danger">"This tray has to be fetched back"</h2> }
  for failure in @tray.listed_by {
    <FailureRecord failure={failure} report="/machines/{id}/failures/{failure.number}"/>
  }
  if @tray.own_warning is some(warning) { <OwnWarningAlert tray={warning}/> }
  <ol class="story">
    for i, happened in @tray.events key i { <EventRow happened={happened}/> }
  </ol>
  if @correcting is some(correction) {
    <CorrectionDialog
      subject={@tray.subject}
      correction={correction}
      on.close={@correcting = none}
    />
  }
  if @cancelling is some(booked) {
    <CancelBookingDialog booked={booked} faults={@tray.if_cancelled} on.close={@cancelling = none}/>
  }
  if @signing is some(booked) {
    <SignOffTrayDialog booked={booked} on.close={@signing = none}/>
  }
}

view EventRow(happened: Event) {
  <li class={tone(happened.what)}>
    <p>{describe(happened.what)}</p>
    <small class="muted">{words.signed(happened.made)}</small>
  </li>
}

fn describe(what: Happening) -> Text {
  match what {
    :logged(parts) => "Logged with {words.parts(parts)}"
    :recounted(was, became, note) =>
      "Corrected from {was.with_commas()} to {words.parts(became)}: {note}"
    :passed(found) => "Released when tray {found.tray} passed{if found.note.is_blank() { "" } else { ": {found.note}" }}"
    :held(found) => "Held because tray {found.tray} failed: {found.note}"
    :failed_again(found) => "Measured, and failed: {found.note}"
    :booked_in(parts, cause) =>
      "Booked in with {words.parts(parts)}, and held because tray {cause.tray} failed: {cause.note}"
    :cancelled(note) => "Booking cancelled: {note}"
    :signed_off(note) => "Signed off: {note}"
    :claimed => "Claimed for sorting"
    :sorted(counts) => "Sorted and released: {words.counts(counts)}"
    :struck_out(note) => "Struck out: {note}"
  }
}

table tone(what: Happening) -> Literal {
  :passed(_) => "is-passed"
  :held(_) or :failed_again(_) or :booked_in(_, _) or :claimed => "is-held"
  :sorted(_) => "is-sorted"
  else       => "is-noted"
}
