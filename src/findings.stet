// A machine's checks, as the screens are sent them.
import ./access
import ./account
import ./account { Signature, SignedNote }
import ./fetching
import ./fetching { is_out_if_listed, is_out_on_list, lists_and_whereabouts_decide }
import ./invariants { is_valid }
import ./passes
import ./passes { is_last_good, is_listed }
import ./records { Check }
import ./state { State }

// One of a machine's checks, and the tray that it measured.
pub data Finding { number: Int, tray: Int, note: Text, made: Signature }

// A failure as every screen warns of it. `fetch_back` has the released trays that it lists, and
// `out` those of them that it still has out.
pub data Failure {
  key number: Int,
  tray: Int,
  note: Text,
  made: Signature,
  fetch_back: List<Int>,
  out: List<Int>,
  sign_off: SignedNote?,
}

// The highest tray below `tray` whose pass still stood when check number `check` was recorded.
pub fn last_good_before(db: State, id: Str, check: Int, tray: Int) -> Finding? {
  claim succeeds and (not is_valid(db) or is_last_good(db, id, check, tray, result?.tray))

  number = try passes.last_good(db, id, check, tray)
  finding(db, number, access.check(db, id, number))
}

pub fn finding(db: State, number: Int, check: Check) -> Finding {
  Finding { number, tray: check.tray, note: check.note, made: account.signature(db, check.made) }
}

pub fn failure(db: State, id: Str, number: Int) -> Failure {
  claim succeeds == (db.checks.row((id, number)) is not none)
  claim if succeeds {
    result.number == number and (not is_valid(db) or has_whole_list(db, id, result))
  }

  _ = access.check(db, id, number)
  failures(db, id, [number])[0]
}

pub fn failures(db: State, id: Str, numbers: [Int]) -> List<Failure> {
  claim if every number in numbers { db.checks.row((id, number)) is not none } { succeeds }
  claim if succeeds { result.last()?.number == numbers.last() }
  claim if succeeds {
    every number: Int { result.any(it => it.number == number) == numbers.has(number) }
  }

  claim if succeeds and is_valid(db) {
    every it in result { has_whole_list(db, id, it) }
  }

  lists = numbers.map(number => (number, passes.to_fetch_back(db, id, number)))
  left = fetching.whereabouts_by_number(db, id, lists.flat_map(list => list.1))
  proof {
    if is_valid(db) {
      listed = lists.flat_map(list => list.1)
      lists_and_whereabouts_decide(db, id, listed, left)
      prove every list in lists {
        every tray in list.1 { listed.has(tray) }
      }

      prove every list in lists {
        every tray: Int {
          is_out_on_list(db, id, list.0, tray)
            == (list.1.has(tray) and is_out_if_listed(left.get(tray), list.0))
        }
      }
    }
  }

  lists.map(((number, fetch_back)) => {
    Finding { tray, note, made, .. } = finding(db, number, access.check(db, id, number))
    out = fetching.still_out(number, fetch_back, left)
    sign_off = db.sign_offs.get((id, number)).map(remark => account.signed_note(db, remark))
    Failure { number, tray, note, made, fetch_back, out, sign_off }
  })
}

// ## What's proved

// It has the whole list and those of its trays that are out, and a sign-off just if that has one.
pub spec fn has_whole_list(db: State, id: Text, shown: Failure) -> Bool {
  shown.sign_off?.note == db.sign_offs.row((id, shown.number))?.note and every tray: Int {
    shown.fetch_back.has(tray) == is_listed(db, id, shown.number, tray)
      and shown.out.has(tray) == is_out_on_list(db, id, shown.number, tray)
  }
}
