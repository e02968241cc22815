// Signing off a failure's list of trays to fetch back, which is what takes it off the floor.
import calls
import server/backend { Tx }
import ./access
import ./account
import ./records { Reason, Remark }
import ./roles { Role }
import ./state { stamp, State }

// A list never changes, so however old the signer's screen is, it showed all that they sign for.
export mutation sign_off(
  edit db: State,
  edit tx: Tx,
  machine_id: Text,
  failure: Int,
  note: Reason,
) {
  claim succeeds
    == (old tx.role >= Role.inspector.rank()
      and (old db).checks.row((machine_id, failure))?.lists_trays() == true
      and (old db).sign_offs.row((machine_id, failure)) is none)
  claim if succeeds { db.sign_offs.row((machine_id, failure))?.note == note }

  // It changes no tray, list or last good tray, ends no stop, and signs off no other list.
  claim identical(db, State { ..old db, sign_offs: db.sign_offs })
  claim db.sign_offs.differs_only_at((old db).sign_offs, (machine_id, failure))

  access.permit(tx, :sign_off_lists)
  if not access.check(db, machine_id, failure).lists_trays() {
    fail calls.invalid("That check lists no trays to fetch back.")
  }

  if db.sign_offs.get((machine_id, failure)) is some(earlier) {
    fail calls.invalid("{account.name_of(db, earlier.made.by)} has already signed off that list.")
  }

  db.sign_offs.insert((machine_id, failure), Remark { note, made: stamp(tx) })
}
