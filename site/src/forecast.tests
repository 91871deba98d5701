import ./beat { all_settings }

test "the table has the outcome of every one of the 230,400 trials" {
  set_time_limit(120s)
  breed = each(Breed.all)
  for place in 0..hiding_places {
    nudged = hiding_at(breed, place)
    for setting in all_settings() {
      expect look_up(nudged, setting) == outcome_of(nudged, setting)
    }
  }
}
