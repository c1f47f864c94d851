// A lemma about thirst.
part of grove

// As thirst passes from what's to come into what a grove has wanted, the year's total stays the
// same. So only missing water changes its loss.
pub proof fn loss_lasts(before: Grove, after: Grove, to_come: Size, still_to_come: Size) {
  require has_thirsted(before, after, to_come - still_to_come)
  claim is_lost_for_good(
    before,
    before.thirst_damage(to_come),
    after,
    after.thirst_damage(still_to_come),
  )
}
