// Sends a step to the real server.
import calls { Edit, Seen }
import server/scenarios { TestClient }
import ../account { Signature }
import ../bookings { Booked }
import ../checks
import ../corrections
import ../floor
import ../jobs { Hold, Job }
import ../machines
import ../records { Counts, Setup }
import ../shop { booking, faults_shown, logging, releasing, signing_off }
import ../sign_offs
import ../sorting { Claim, Entry, entry_of }
import ../story
import ./steps { contents, Step }

pub fn holds_on(person: TestClient, id: Str) -> List<Hold> {
  person.send(Server.jobs.open()).filter(hold => hold.machine_id == id)
}

fn job_for(person: TestClient, id: Str, tray: Int) -> Job? {
  holds_on(person, id).flat_map(hold => hold.jobs).first_where(job => job.number == tray)
}

// Each call is made from what this person's screen would show. If it shows no such job or claim,
// the call is still sent, for the server to refuse.
fn send_step(person: TestClient, id: Str, step: Step) {
  shown = person.send(Server.floor.one(id))
  match step.move {
    :log => person.send(logging(person, id, contents(shown.next.number)))
    :pass => person.send(Server.checks.record_pass(id, step.tray, ""))
    :reject => _ = person.send(Server.checks.record_failure(id, step.tray, step.fault()))
    :fix => person.send(
      Server.machines.record_fix(id, Seen.of(shown.unfixed.last()?.number else 0), "Done")
    )
    :take_tray => person.send(Server.sorting.claim_tray(id, step.tray))
    :count_some => {
      saved = job_for(person, id, step.tray)?.entry else Entry {}
      change = Edit.of(saved, entry_of(step.counts_so_far()))
      _ = person.send(
        Server.sorting.save_counts(id, step.tray, faults_shown(person, id, step.tray), change)
      )
    }
    :count_up => {
      parts = person.send(Server.story.of_tray(id, step.tray)).subject.parts
      right = step.final_counts(parts)
      counts = Counts { ..right, rejected: right.rejected + step.miscount }
      person.send(releasing(person, id, step.tray, counts))
    }
    :hand_back => {
      nobody = Signature { by: "", at: Moment.epoch() }
      sorter = job_for(person, id, step.tray)?.claim?.sorter else nobody
      person.send(Server.sorting.hand_back(Seen.of(Claim {
        machine_id: id,
        number: step.tray,
        sorter,
      })))
    }
    :recount => {
      seen = Seen.of(person.send(Server.story.of_tray(id, step.tray)).subject)
      person.send(Server.corrections.recount(seen, step.contents(), "Weighed it"))
    }
    :strike_out => {
      seen = Seen.of(person.send(Server.story.of_tray(id, step.tray)).subject)
      person.send(Server.corrections.strike_out(seen, "Logged twice"))
    }
    :change_part => {
      change = Edit.of(shown.setup, Setup { ..shown.setup, part: step.part() })
      _ = person.send(Server.machines.set_up(id, change))
    }
    :retire | :bring_back => person.send(Server.machines.set_retired(id, step.move is :retire))
    :sign_off => person.send(Server.sign_offs.sign_off(id, step.check, "Scrapped"))
    :sign_off_tray => person.send(signing_off(person, id, step.tray))
    :book_in => person.send(booking(person, id, step.others + [step.tray]))
    :cancel => {
      events = person.send(Server.story.of_tray(id, step.tray)).events
      times_booked = events.count(event => event.what is :booked_in(_, _))
      seen = Seen.of(Booked { machine_id: id, number: step.tray, times_booked })
      person.send(Server.bookings.cancel(seen, "Wrong tray ticked"))
    }
  }
}

// A mistake has to be turned down with a reason, and not by a panic or a rule that stops the save.
pub fn is_accepted(person: TestClient, id: Str, step: Step) -> Bool {
  send_step(person, id, step) catch e {
    expect e.kind is :invalid | :forbidden | :not_found
    return false
  }

  true
}
