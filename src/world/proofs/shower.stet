// No countermeasure brings on an embrace. It isn't enough that it delays the first, since the hem
// then starts again at another time, and meets other gusts. But it never catches up.
part of shower

proof fn sooner_caught_sooner_free(instants: [Instant], early: Int, late: Int) {
  require 0 <= early <= late < instants.size
  claim early + seconds_to_peel(instants[early..]) <= late + seconds_to_peel(instants[late..])
}

// The firm hem starts no sooner than the slack one, and so it is after each embrace.
proof fn firmer_never_catches_up(
  instants: [Instant],
  firm_from: Int,
  firm: (Rig, Rig),
  slack_from: Int,
  slack: (Rig, Rig),
) {
  require 0 <= slack_from <= firm_from
  require hem.is_as_firm(firm.0, slack.0) and hem.is_as_firm(firm.1, slack.1)
  claim clings(instants, firm_from, firm.0, firm.1).size
    <= clings(instants, slack_from, slack.0, slack.1).size
  decreases instants.size - firm_from

  if firm_from < instants.size
      and hem.first_cling(instants[firm_from..], firm.0) is some(firm_wait) {
    hem.firmer_never_clings_sooner(instants[slack_from..], firm_from - slack_from, firm.0, slack.0)
    if hem.first_cling(instants[slack_from..], slack.0) is some(slack_wait) {
      spec late = firm_from + firm_wait
      spec early = slack_from + slack_wait

      // The slack hem may cling for longer, but it's still back at the wall first.
      sooner_caught_sooner_free(instants, early, late)
      firmer_never_catches_up(
        instants,
        late + seconds_to_peel(instants[late..]) + wary_seconds,
        (firm.1, firm.1),
        early + seconds_to_peel(instants[early..]) + wary_seconds,
        (slack.1, slack.1),
      )
    }
  }
}

proof fn firmer_is_embraced_no_more(instants: [Instant], firm: Defenses, slack: Defenses) {
  require hem.is_as_firm(firm.rig(), slack.rig())
  require hem.is_as_firm(firm.without(:bottle).rig(), slack.without(:bottle).rig())
  claim clings_under(firm, instants).size <= clings_under(slack, instants).size

  firmer_never_catches_up(
    instants,
    0,
    (firm.rig(), firm.without(:bottle).rig()),
    0,
    (slack.rig(), slack.without(:bottle).rig()),
  )
}

pub proof fn no_countermeasure_adds_an_embrace(taken: Shower, remedy: sights.Remedy) {
  claim if taken.run() returns with_it {
    if taken.without(remedy).run() returns without {
      with_it.embraces.size <= without.embraces.size
    }
  }

  defenses.every_remedy_firms_the_rig(taken.defenses, remedy)
  firmer_is_embraced_no_more(
    scene(taken.conditions, taken.stance, taken.seed).instants,
    taken.defenses,
    taken.defenses.without(remedy),
  )
}

pub proof fn nor_do_all_of_them_together(taken: Shower) {
  claim if taken.run() returns with_them {
    if taken.undefended().run() returns without { with_them.embraces.size <= without.embraces.size }
  }

  claim every remedy: sights.Remedy { not taken.undefended().defenses.uses(remedy) }

  firmer_is_embraced_no_more(
    scene(taken.conditions, taken.stance, taken.seed).instants,
    taken.defenses,
    taken.undefended().defenses,
  )
}
