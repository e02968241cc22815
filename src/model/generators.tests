// Draws the steps of a shift.
import random
import ../stages { Stage }
import ./plain { PlainMachine }
import ./steps { inspector, Move, Step, supervisor }

// ## A muddled shift

const moves: List<Move> = [
  :log, :log, :log, :log, :pass, :pass, :reject, :reject, :fix, :fix, :take_tray, :take_tray,
  :take_tray, :count_some, :count_some, :count_up, :count_up, :count_up, :hand_back, :recount,
  :recount, :strike_out, :change_part, :change_part, :retire, :retire, :bring_back, :sign_off,
  :book_in, :book_in, :cancel, :take_tray, :hand_back, :sign_off, :sign_off_tray,
]

// The stages at which a tray might take this move.
table ready_for(move: Move) -> List<Stage> {
  :take_tray                             => [:held]
  :count_some or :count_up or :hand_back => [:claimed]
  :recount or :strike_out                => [:waiting, :held, :claimed]
  :cancel                                => [:held, :claimed]
  else                                   => [:waiting]
}

// Half of the steps name one of the last few trays, or the next, which doesn't exist. The rest name
// a tray that's ready for that move, and mostly its sorter, or hardly any sorting would get done.
pub fn random_step(edit rng: random.Rng, model: PlainMachine) -> Step {
  var step = Step {
    move: moves[rng.below(moves.size)],
    person: [0, 1, 2, 2, 3][rng.below(5)],
    tray: max(1, model.trays.size + 1 - rng.below(5)),
    miscount: [0, 0, 0, -1, 1][rng.below(5)],
    choice: rng.below(12),
    check: model.check_count + 1 - rng.below(4),
  }

  if rng.below(2) == 0 and model.open_lists().first() is some(oldest) { step.check = oldest.number }

  // A retired machine takes no trays, so it's offered one and soon brought back.
  if model.is_retired { step.move = [step.move, :log, :bring_back][rng.below(3)] }
  if step.move is :retire | :bring_back and rng.below(2) == 0 { step.person = supervisor }

  ready = ready_for(step.move).flat_map(stage => model.numbers_in(stage))
  if rng.below(2) == 0 and not ready.is_empty() {
    step.tray = ready[rng.below(ready.size)]
    if model.trays[step.tray - 1].sorter is some(sorter) and rng.below(3) > 0 {
      step.person = sorter
    }
  }

  out = model.out_trays()
  if step.move is :book_in and not out.is_empty() {
    step.others = [out[rng.below(out.size)]]
    if rng.below(3) > 0 { step.tray = out[rng.below(out.size)] }
  }

  // Few trays come back, so someone has to try failing or cancelling before they've all been
  // claimed.
  back = model.back_and_unclaimed()
  if not back.is_empty() and rng.below(6) == 0 {
    step.move = if rng.below(3) == 0 { :reject } else { :cancel }
    step.tray = back[rng.below(back.size)]
  }

  // Nor does a count stay saved for long, so a stopped machine has to fail again while it is.
  if model.is_stopped() and model.counted_trays() > 0 and rng.below(8) == 0 { step.move = :reject }

  // Very few trays have warnings of their own.
  warned_of = model.warned_trays()
  if not warned_of.is_empty() and rng.below(8) == 0 {
    step.move = :sign_off_tray
    step.tray = warned_of[rng.below(warned_of.size)]
  }

  step
}

// ## Second thoughts

// Returns the steps of one job that the inspector does properly, except that they may try to fail
// any tray at all.
pub fn second_thoughts(edit rng: random.Rng, model: PlainMachine) -> List<Step> {
  (job, trays): (List<Move>, List<Int>) = match rng.below(21) {
    0 => ([:reject], List.filled_by(model.trays.size, i => i + 1))
    1 => ([:reject], model.numbers_in(:passed))
    2 => ([:reject], model.numbers_in(:sorted))
    3 => ([:take_tray, :count_up], model.numbers_in(:held))
    4..=7 if model.is_stopped() => ([:fix, :log, :log], [0])
    4..=7 => ([:log, :pass], model.numbers_in(:waiting) + [model.trays.size + 1])
    8 => ([:strike_out], model.numbers_in(:waiting))
    9 if model.numbers_in(:waiting).is_empty() => ([:change_part, :change_part], [0])
    10 if not model.open_lists().is_empty() => ([:sign_off, :log], [0])
    11 if not model.warned_trays().is_empty() => ([:sign_off_tray], model.warned_trays())
    12 | 13 => ([:book_in], model.out_trays())
    14 | 15 => ([:book_in, :take_tray, :count_up], model.out_trays())
    16 => ([:reject], model.numbers_in(:held).filter(it => model.trays[it - 1].was_passed))
    17 => ([:recount, :take_tray, :count_up], model.numbers_in(:held))
    18 => ([:cancel], model.back_and_unclaimed())
    19 => ([:recount, :cancel], model.back_and_unclaimed())
    20 => ([:book_in, :reject, :cancel], model.out_trays())
    else => ([:log], [0])
  }

  if trays.is_empty() { return [] }
  tray = trays[rng.below(trays.size)]
  lists = model.open_lists()
  check = if job.has(:sign_off) { lists[rng.below(lists.size)].number } else { 0 }

  // The supervisor makes the corrections, so that the inspector may still sort the tray.
  job.map(move => {
    person = if move is :recount { supervisor } else { inspector }
    Step { move, person, tray, choice: rng.below(12), check }
  })
}
