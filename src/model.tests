// Plays long, muddled shifts on the real server, and compares each answer with a plain model that's
// written from the brief. Many of the steps are mistakes, which both have to refuse. The model and
// the helpers are in model/.
import random
import test_tabs { css }
import server/scenarios { kill, start }
import ./machines
import ./main { play }
import ./model/generators { random_step, second_thoughts }
import ./model/pages { expect_already_held, own_requests, requests_of, requests_shown }
import ./model/plain { PlainMachine, PlainReport, PlainRow, PlainTray, without_repeats }
import ./model/replies { expect_agreement, expect_foreseen, expect_same_jobs, expect_same_reports }
import ./model/sending { is_accepted }
import ./model/steps { inspector, Move, supervisor }
import ./recalls
import ./shop { open_shop, setup_of, Shop }
import ./story

test "a muddled shift on two machines agrees with a plain model" with scenarios {
  set_time_limit(3m)
  play(() => {
    shop = open_shop()
    crew = [copy shop.ann, copy shop.bo, copy shop.ida, copy shop.supervisor]
    ids = [copy shop.lathe, shop.supervisor.send(Server.machines.add(setup_of("L32")))]
    var rng = random.new(each(1, 2, 3, 4))
    var models = [PlainMachine {}, PlainMachine {}]
    var allowed = Set<Move>(), refused = Set<Move>(), counts_lost = 0, counts_kept = 0
    for turn in 0..800 {
      if turn == 400 {
        kill()
        start([])
      }

      at = rng.below(2)
      step = random_step(edit rng, models[at])
      counted = models[at].counted_trays()
      is_allowed = models[at].apply(step)
      if step.move is :reject and is_allowed {
        counts_lost += counted - models[at].counted_trays()
        counts_kept += models[at].counted_trays()
      }

      expect is_accepted(crew[step.person], ids[at], step) == is_allowed
      for i, id in ids {
        expect_agreement(crew[step.person], id, models[i])
        expect_same_jobs(crew[step.person], step.person, id, models[i])
      }

      if is_allowed { allowed.add(step.move) } else { refused.add(step.move) }
    }

    for i, id in ids { expect_same_reports(shop.ann, id, models[i]) }

    // A shift in which some kind of step never worked, or never failed, would have tested little.
    expect Move.all.filter(move => not (allowed.has(move) and refused.has(move))) == []
    expect counts_lost > 0 and counts_kept > 0
  })
}

// ## Second thoughts
// The muddled shift seldom fails a released tray, and never an old one. These shifts often do.

// Plays a shift, and returns the model as it ends.
fn play_second_thoughts(
  shop: Shop,
  id: Str,
  seed: u64,
  after_failure: fn(PlainMachine),
) -> PlainMachine {
  ida = shop.ida
  var rng = random.new(seed), model = PlainMachine {}
  for _ in 0..72 {
    for step in second_thoughts(edit rng, model) {
      outlook = ida.send(Server.recalls.if_failed(id, step.tray))
      foretold = if step.move is :cancel {
        ida.send(Server.story.of_tray(id, step.tray)).if_cancelled
      } else {
        []
      }

      is_allowed = model.apply(step)
      if step.move is :cancel {
        expect foretold == without_repeats(model.trays[step.tray - 1].own_warning)
      }

      expect is_allowed or model.trays[step.tray - 1].stage is :struck_out or step.move is :recount
      if step.move is :reject { expect outlook.is_struck_out == not is_allowed }
      person = if step.person == supervisor { shop.supervisor } else { ida }
      expect is_accepted(person, id, step) == is_allowed
      expect_agreement(ida, id, model)
      expect_same_jobs(ida, inspector, id, model)
      if step.move is :reject and is_allowed {
        expect_foreseen(outlook, model)
        after_failure(model)
      }
    }
  }

  model
}

test "the last good tray and each report agree with the model, whichever trays fail"
    with scenarios {
  set_time_limit(2m)
  play(() => {
    shop = open_shop()
    var reports_seen = List<PlainReport>()
    var rows_seen = List<PlainRow>()
    var trays_seen = List<PlainTray>()
    for seed in 0..20 {
      id = shop.supervisor.send(Server.machines.add(setup_of("M{seed}")))
      model = play_second_thoughts(shop, id, u64(seed), _ => {})
      expect_same_reports(shop.ann, id, model)
      rows_seen.append(model.rows.values())
      trays_seen.append(model.trays)
      reports_seen.append(model.reports)
    }

    // The shifts have to reach each kind of report, or they'd have tested little.
    expect trays_seen.any(it => it.stage is :passed and not it.correctors.is_empty())
    expect trays_seen.any(it => it.stage is :passed and it.own_warning.size > 1)
      and trays_seen.any(it => it.stage is :sorted and not it.own_warning.is_empty())
    expect reports_seen.any(it => it.fetch_back.is_empty() and it.last_good is not none)
    expect reports_seen.any(it => it.fetch_back.size > 1 and it.last_good is none)
    expect reports_seen.any(it => it.fetch_back.size > 5 and it.last_good is not none)
    expect reports_seen.any(
      it => it.fetch_back == [it.tray] and it.last_good is some(good) and good < it.tray - 1
    )
    expect reports_seen.any(it => it.sorted_near.any(n => n < it.tray and it.fetch_back.has(n)))
    expect reports_seen.any(it => it.sorted_near.any(n => n > it.tray and it.fetch_back.has(n)))
    expect reports_seen.any(it => it.sorted_near.any(n => not it.fetch_back.has(n)))
    expect reports_seen.any(
      it => not it.fetch_back.has(it.tray) and it.fetch_back.any(n => not it.sorted_near.has(n))
    )
    expect rows_seen.any(it => it.left == 0)
    expect rows_seen.any(it => it.left is some(left) and it.parts < left)
    expect rows_seen.any(it => it.left is some(left) and it.parts > left)
    expect trays_seen.any(it => it.shown_on.size > 1)
      and trays_seen.any(it => it.has_come_back and it.is_out())
  })
}

test "every screen names the same trays to fetch back, whichever trays fail"
    with scenarios, test_tabs {
  set_time_limit(4m)
  play(() => {
    shop = open_shop()
    lathe: Text = "/machines/{shop.lathe}"
    tab = shop.ann.open_tab("/")
    model = play_second_thoughts(shop, shop.lathe, each(0, 1, 2, 3, 4, 5), so_far => {
      for address in [Text("/"), lathe] {
        tab.visit(address)
        expect requests_shown(tab)
          == requests_of(so_far, so_far.open_lists()) + own_requests(so_far.warned_trays())
      }

      tab.click("Record a fix on L20")
      expect tab.texts(css("dialog .alert p:first-child"))
          .map(line => Text(line.cut_text(": ").1 else ""))
        == so_far.unfixed

      latest = so_far.reports[so_far.reports.size - 1]
      tab.visit("{lathe}/failures/{latest.number}")
      expect requests_shown(tab) == requests_of(so_far, [latest])
      expect_already_held(tab, lathe, so_far, latest.number)
    })

    for tray in 1..=model.trays.size {
      listing = model.reports.filter(report => report.fetch_back.has(tray))
      tab.visit("{lathe}/trays/{tray}")
      expect requests_shown(tab)
        == requests_of(model, listing.filter(it => not model.signed_off.has(it.number)))
          + own_requests(model.warned_trays().filter(it => it == tray))
      for report in listing {
        expect tab.count(css(".alert a[href='{lathe}/failures/{report.number}']")) == 1
      }
    }

    expect model.reports.any(report => report.fetch_back.size > 1)
  })
}
