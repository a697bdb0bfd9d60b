// The rules, for the player. The numbers come from the tables that the game plays by.
import ./bills { cost_of_breaking }
import ./market { pence_per_bottle }
import ./offers {
  Day, Style, best_reputation, hours_of_patter, pence_per_promised_leg, points_per_penny,
  seats_after,
}
import ./villagers { Ache, dread, most_patience, patience_for_bills }

pub fn text() -> Text {
  twinge = Ache.twinge.relief
  throb = Ache.throb.relief
  agony = Ache.agony.relief
  quick_seats_lost = hours_of_patter / Style.quick.hours_per_tooth
  gentle_seats_lost = hours_of_patter / Style.gentle.hours_per_tooth
  """

    Each week, name a town, a price in pence and a style, in any order. Initials
    will do. "look" shows the towns again, and "quit" closes the season early.

    What an offer is worth to a villager:
      + the ache      {twinge}d for a twinge, {throb}d for a throb, {agony}d for agony
      + your repute   1d for each {points_per_penny} points, up to {best_reputation} points
      - the walk      {Day.market.pence_per_leg}d for each leg of the road, either way round the ring
      - quick work    {dread(:steady, :quick)}d, or {dread(:timid, :quick)}d for the timid
      - your price
    They take the best offer that has a seat and that they can pay for, unless it's
    worth less than nothing. The thrifty hold out for {most_patience}d to spare, until the season
    nears its end. About a third are timid, and a third thrifty.

    The table counts each town's aches, and gives the mean purse of those who ache.
    An ache worsens every three weeks. A pulled tooth is gone for good.

    Quick work seats {seats_after(0, :quick)}, and costs {-Style.quick.talk} point of repute a tooth. Gentle work seats {seats_after(0, :gentle)},
    and earns {Style.gentle.talk} point a tooth. A ride of more than one leg leaves fewer seats.

    Your rivals never see your prices, but they watch your route. If you keep to a
    stride, repeat a circuit or always chase the worst aches, one may slip in on the
    eve of market day. Few walk to town for that: it costs them {Day.eve.pence_per_leg}d a leg.

    Add "then" and a town to a plan, as in "f 10 g then c", to post bills there for
    next week. They cost nothing, and are believed unless you broke your last bill.
      believed   Rivals expect you there, and one may slip in. But on the eve, those
                 who live there hold out for at least {patience_for_bills}d to spare.
      doubted    Nobody waits for you, and rivals go by your route.
    Believed or doubted, a bill is then kept or broken:
      kept       You work there, and the walk to your chair costs just {pence_per_promised_leg}d a leg.
      broken     You work elsewhere, and lose {cost_of_breaking} points of repute before you begin.

    Add "tonic", in full, to a plan, as in "f 10 g tonic", to sell it for that week.
    The patter takes {hours_of_patter} hours, which costs you {quick_seats_lost} quick seats or {gentle_seats_lost} gentle. Villagers
    weigh only the price of the pull. Once the tooth is out, each customer who still
    has {pence_per_bottle}d buys a bottle for that. Bottles add to your takings, but not your repute.
    """
}
