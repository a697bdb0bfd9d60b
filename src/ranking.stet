// How the barbers compare by their takings.
import ./market { takings_booked }
import ./offers { Barber }
import ./season { Season }

// Returns all the barbers, from the highest takings to the lowest.
pub fn by_takings(season: Season) -> List<Barber> {
  claim is_permutation(result, Barber.all)
  claim every at in 1..result.size { not outearned(season, result[at], result[at - 1]) }

  Barber.all.sorted_by(barber => -season.takings(barber))
}

// Returns the barbers whom nobody has outearned.
pub fn leaders(season: Season) -> List<Barber> {
  claim every barber: Barber {
    result.count_of(barber)
      == if Barber.all.any(other => outearned(season, other, barber)) { 0 } else { 1 }
  }

  Barber.all.filter(
    barber => Barber.all.all(other => season.takings(other) <= season.takings(barber))
  )
}

// Says that `barber` has taken more than `other`, for claims to use.
pub spec fn outearned(season: Season, barber: Barber, other: Barber) -> Bool {
  takings_booked(barber, season.sales) > takings_booked(other, season.sales)
}
