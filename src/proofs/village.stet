// Lemmas about what a season does to the crops that are lost to thirst.
part of village

proof fn season_keeps_losses(before: Village, after: Village) {
  require after.seasons_passed == before.seasons_passed + 1, after.seed == before.seed
  require after.forecast == before.forecast
  claim if before.season() != :autumn and have_thirsted(before, after.oasis, weeks_per_season) {
    every plot in plots { keeps_loss(before, after, plot) }
  }

  if before.season() != :autumn and have_thirsted(before, after.oasis, weeks_per_season) {
    to_come = climate.thirst_until_harvest(before.season(), before.weather())
    still_to_come = climate.thirst_until_harvest(after.season(), after.weather())
    prove after.weather() == before.weather()
    prove to_come - still_to_come
      == weeks_per_season * climate.thirst(before.season(), before.weather())

    // So each grove's loss counts against the same total as before.
    prove every plot in plots { keeps_loss(before, after, plot) } by {
      if before.oasis.site(plot) is :grove(was) and after.oasis.site(plot) is :grove(now) {
        // What it has missed can only have grown, and so can its loss.
        grove.loss_lasts(was, now, to_come, still_to_come)
      }
    }
  }
}

proof fn autumn_pays_losses(before: Village, ripe: Oasis) {
  require before.season() == :autumn, have_thirsted(before, ripe, weeks_per_season)
  claim every plot in plots { pays_loss(before, ripe, plot) }

  to_come = climate.thirst_until_harvest(:autumn, before.weather())

  // Autumn is all that remains of the year.
  prove to_come == weeks_per_season * climate.thirst(:autumn, before.weather())
  prove every plot in plots { pays_loss(before, ripe, plot) } by {
    if before.oasis.site(plot) is :grove(was) and ripe.site(plot) is :grove(now) {
      grove.loss_lasts(was, now, to_come, 0)
    }
  }
}
