// Plays long, muddled shifts on the real server, and compares each answer with a plain model that's
// written from the brief. Many of the steps are mistakes, which both have to refuse.
import calls { Seen }
import random
import test_tabs { css, BrowserTab }
import extra/data_table { Query }
import server/scenarios { TestClient, kill, start }
import ./checks
import ./floor { Stage }
import ./history
import ./machines
import ./main { play }
import ./records { Counts }
import ./reports
import ./shop { logging, open_shop, refusal, setup_of }
import ./sorting

type Move = log | pass | reject | fix | take_tray | count_up

// `person` is a position in the crew, and `miscount` is how far a sorter's total is out.
data Step { move: Move, person: Int, tray: Int, miscount: Int }

data PlainTray { stage: Stage, sorter: Int? = none }

// What a failure's report says, which is settled when the failure is recorded.
data PlainReport { number: Int, tray: Int, last_good: Int?, fetch_back: List<Int> }

// `good` has each tray whose own pass still stands.
data PlainMachine {
  trays: List<PlainTray> = [],
  is_stopped: Bool = false,
  check_count: Int = 0,
  good: List<Int> = [],
  reports: List<PlainReport> = [],
}

// The crew is two operators and then an inspector.
const inspector = 2

// No two trays are the same size, so a total that counts the wrong one is wrong.
fn contents(tray: Int) -> Int { 10 + tray }

// Returns whether the step is allowed.
fn PlainMachine.apply(edit self, step: Step) -> Bool {
  stage = @trays.get(step.tray - 1)?.stage
  match step.move {
    :log => @trays.push(PlainTray { stage: if @is_stopped { :held } else { :waiting } })
    :pass if step.person == inspector and stage == :waiting => {
      for i in 0..step.tray {
        if @trays[i].stage is :waiting { @trays[i].stage = :passed }
      }

      @check_count += 1
      @good.push(step.tray)
    }
    :reject if step.person == inspector and stage is not none => {
      @check_count += 1
      @write_report(step.tray)
      for edit tray in @trays {
        if tray.stage is :waiting { tray.stage = :held }
      }

      @is_stopped = true
    }
    :fix if @is_stopped => @is_stopped = false
    :take_tray if stage == :held => @trays[step.tray - 1] = PlainTray {
      stage: :claimed,
      sorter: step.person,
    }
    :take_tray if stage == :claimed => return @trays[step.tray - 1].sorter == step.person
    :count_up
      if stage == :claimed and @trays[step.tray - 1].sorter == step.person and step.miscount == 0 =>
        @trays[step.tray - 1].stage = :sorted
    else => return false
  }

  true
}

fn PlainMachine.write_report(edit self, tray: Int) {
  last_good = @good.filter(it => it < tray).max()
  fetch_back: List<Int> = match @trays[tray - 1].stage {
    :passed => @numbers_in(:passed).filter(it => it > (last_good else 0))
    :sorted => [tray]
    else => []
  }

  @good.retain(it => not fetch_back.has(it))
  @reports.push(PlainReport { number: @check_count, tray, last_good, fetch_back })
}

fn PlainMachine.numbers_in(self, stage: Stage) -> List<Int> {
  List.filled_by(@trays.size, i => i + 1).filter(it => @trays[it - 1].stage == stage)
}

fn PlainMachine.parts_in(self, stages: [Stage]) -> Int {
  var total = 0
  for i, tray in @trays {
    if stages.has(tray.stage) { total += contents(i + 1) }
  }

  total
}

fn send_step(person: TestClient, id: Str, step: Step) {
  shown = person.send(Server.floor.one(id))
  match step.move {
    :log => person.send(logging(person, id, contents(shown.next.number)))
    :pass => person.send(Server.checks.record_pass(id, step.tray, ""))
    :reject => _ = person.send(Server.checks.record_failure(id, step.tray, "Burr"))
    :fix =>
      person.send(Server.machines.record_fix(id, Seen.of(shown.stopped_by?.number else 0), "Done"))
    :take_tray => person.send(Server.sorting.claim_tray(id, step.tray))
    :count_up => {
      counts = Counts { good: contents(step.tray) - 3, rejected: 3 + step.miscount }
      person.send(Server.sorting.release(id, step.tray, counts))
    }
  }
}

fn expect_agreement(person: TestClient, id: Str, model: PlainMachine) {
  shown = person.send(Server.floor.one(id))
  expect shown.waiting.sum(tile => tile.parts) == model.parts_in([:waiting])
  expect shown.held.sum(tile => tile.parts) == model.parts_in([:held, :claimed])
  expect shown.last_good?.tray == model.good.max()
  expect (shown.condition is :stopped) == model.is_stopped

  listed = person.send(Server.history.trays(id, Query { page_size: 100 })).rows
  expect listed.reversed().map(line => line.stage) == model.trays.map(tray => tray.stage)
}

fn expect_same_reports(person: TestClient, id: Str, model: PlainMachine) {
  for expected in model.reports {
    report = person.send(Server.reports.of_failure(id, expected.number))
    expect report.last_good?.tray == expected.last_good
    expect report.failure.fetch_back == expected.fetch_back
  }
}

const moves: List<Move> = [
  :log, :log, :log, :pass, :pass, :reject, :fix, :fix, :take_tray, :take_tray, :count_up, :count_up,
  :count_up,
]

// Half of the steps name one of the last few trays, or the next, which doesn't exist. The rest name
// the oldest tray that's ready for that move, or hardly any sorting would get done.
fn random_step(edit rng: random.Rng, model: PlainMachine) -> Step {
  move = moves[rng.below(moves.size)]
  ready: Stage = if move is :count_up {
    :claimed
  } else if move is :take_tray {
    :held
  } else {
    :waiting
  }

  aimed = if rng.below(2) == 0 { model.trays.find_where(tray => tray.stage == ready) } else { none }
  Step {
    move,
    person: min(inspector, rng.below(5)),
    tray: if aimed is some(at) { at + 1 } else { max(1, model.trays.size + 1 - rng.below(5)) },
    miscount: [0, 0, 0, -1, 1][rng.below(5)],
  }
}

test "a muddled shift on two machines agrees with a plain model" with scenarios {
  set_time_limit(2m)
  play(() => {
    shop = open_shop()
    crew = [copy shop.ann, copy shop.bo, copy shop.ida]
    ids = [copy shop.lathe, shop.supervisor.send(Server.machines.add(setup_of("L32")))]
    var rng = random.new(each(1, 2, 3))
    var models = [PlainMachine {}, PlainMachine {}]
    var allowed = Set<Move>()
    for turn in 0..250 {
      if turn == 125 {
        kill()
        start([])
      }

      at = rng.below(2)
      step = random_step(edit rng, models[at])
      is_allowed = models[at].apply(step)
      expect refusal(() => send_step(crew[step.person], ids[at], step)).is_empty() == is_allowed
      for i, id in ids { expect_agreement(crew[step.person], id, models[i]) }
      if is_allowed { allowed.add(step.move) }
    }

    for i, id in ids { expect_same_reports(shop.ann, id, models[i]) }

    // A shift in which some kind of step never worked would have tested little.
    expect allowed.size == Move.all.size
  })
}

// ## Second thoughts
// The muddled shift seldom fails a released tray, and never an old one. These shifts often do.

// Returns the steps of one job that the inspector does properly. Any tray at all may fail.
fn second_thoughts(edit rng: random.Rng, model: PlainMachine) -> List<Step> {
  (job, trays): (List<Move>, List<Int>) = match rng.below(10) {
    0 => ([:reject], List.filled_by(model.trays.size, i => i + 1))
    1 => ([:reject], model.numbers_in(:passed))
    2 => ([:reject], model.numbers_in(:sorted))
    3 => ([:take_tray, :count_up], model.numbers_in(:held))
    4..=7 if model.is_stopped => ([:fix, :log, :log], [0])
    4..=7 => ([:log, :pass], model.numbers_in(:waiting) + [model.trays.size + 1])
    else => ([:log], [0])
  }

  if trays.is_empty() { return [] }
  tray = trays[rng.below(trays.size)]
  job.map(move => Step { move, person: inspector, tray, miscount: 0 })
}

// Plays a shift, and returns the model as it ends.
fn play_second_thoughts(
  ida: TestClient,
  id: Str,
  seed: u64,
  after_failure: fn(PlainReport),
) -> PlainMachine {
  var rng = random.new(seed), model = PlainMachine {}
  for _ in 0..40 {
    for step in second_thoughts(edit rng, model) {
      expect model.apply(step)
      send_step(ida, id, step)
      expect_agreement(ida, id, model)
      if step.move is :reject { after_failure(model.reports[model.reports.size - 1]) }
    }
  }

  model
}

test "the last good tray and each report agree with the model, whichever trays fail"
    with scenarios {
  set_time_limit(2m)
  play(() => {
    shop = open_shop()
    var reports_seen = List<PlainReport>()
    for seed in 0..20 {
      id = shop.supervisor.send(Server.machines.add(setup_of("M{seed}")))
      model = play_second_thoughts(shop.ida, id, u64(seed), _ => {})
      expect_same_reports(shop.ann, id, model)
      reports_seen.append(model.reports)
    }

    // The shifts have to reach each kind of report, or they'd have tested little.
    expect reports_seen.any(it => it.fetch_back.is_empty() and it.last_good is not none)
    expect reports_seen.any(it => it.fetch_back.size > 1 and it.last_good is none)
    expect reports_seen.any(it => it.fetch_back.size > 5 and it.last_good is not none)
    expect reports_seen.any(
      it => it.fetch_back == [it.tray] and it.last_good is some(good) and good < it.tray - 1
    )
  })
}

// Reads each of a screen's warnings, such as "Fetch back trays 1, 3–5 and 9.", as a list of trays.
fn warnings(tab: BrowserTab) -> List<List<Int>> {
  tab.texts(css("main p")).filter(line => line.lower_ascii().contains("fetch")).map(warning => {
    var trays = List<Int>()
    for word in warning.replace(",", "").replace(".", "").words() {
      (first, last) = word.cut_text("–")
      from = first.to_int() else continue
      for tray in from..=(last?.to_int() else from) { trays.push(tray) }
    }

    trays
  })
}

test "every screen names the same trays to fetch back, whichever trays fail"
    with scenarios, test_tabs {
  set_time_limit(2m)
  play(() => {
    shop = open_shop()
    lathe: Text = "/machines/{shop.lathe}"
    tab = shop.ann.open_tab("/")
    model = play_second_thoughts(shop.ida, shop.lathe, each(0, 1, 2, 3, 4, 5), report => {
      expected: List<List<Int>> = if report.fetch_back.is_empty() {
        []
      } else {
        [report.fetch_back]
      }

      for address in [Text("/"), lathe, "{lathe}/failures/{report.number}"] {
        tab.visit(address)
        expect warnings(tab) == expected
      }
    })

    for tray in 1..=model.trays.size {
      listing = model.reports.filter(report => report.fetch_back.has(tray))
      tab.visit("{lathe}/trays/{tray}")
      expect warnings(tab) == listing.map(report => report.fetch_back)
      for report in listing {
        expect tab.count(css(".alert a[href='{lathe}/failures/{report.number}']")) == 1
      }
    }

    expect model.reports.any(report => report.fetch_back.size > 1)
  })
}
