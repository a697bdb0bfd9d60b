// What's common knowledge as a week begins. The player and the rivals plan from the same news, and
// it has no prices and no takings in it.
import ./offers { Barber, Standing }
import ./towns { Town }
import ./villagers { Ache }

pub data Sufferer { home: Town, ache: Ache }

pub data News { weeks_left: Size, sufferers: List<Sufferer>, standings: [Standing; 4] }

pub fn News.standing(self, barber: Barber) -> Standing { @standings[Int(barber)] }

pub fn News.count(self, home: Town, ache: Ache) -> Size {
  @sufferers.count(sufferer => sufferer == Sufferer { home, ache })
}
