// The claims in villagers.stet, offers.stet, bills.stet and market.stet spell out these same
// numbers.
test "help gives the sums that the game is proved to use" {
  expect text() == """

    Each week, name a town, a price in pence and a style, in any order. Initials
    will do. "look" shows the towns again, and "quit" closes the season early.

    What an offer is worth to a villager:
      + the ache      6d for a twinge, 11d for a throb, 17d for agony
      + your repute   1d for each 10 points, up to 60 points
      - the walk      4d for each leg of the road, either way round the ring
      - quick work    1d, or 6d for the timid
      - your price
    They take the best offer that has a seat and that they can pay for, unless it's
    worth less than nothing. The thrifty hold out for 4d to spare, until the season
    nears its end. About a third are timid, and a third thrifty.

    The table counts each town's aches, and gives the mean purse of those who ache.
    An ache worsens every three weeks. A pulled tooth is gone for good.

    Quick work seats 10, and costs 1 point of repute a tooth. Gentle work seats 5,
    and earns 1 point a tooth. A ride of more than one leg leaves fewer seats.

    Your rivals never see your prices, but they watch your route. If you keep to a
    stride, repeat a circuit or always chase the worst aches, one may slip in on the
    eve of market day. Few walk to town for that: it costs them 8d a leg.

    Add "then" and a town to a plan, as in "f 10 g then c", to post bills there for
    next week. They cost nothing, and are believed unless you broke your last bill.
      believed   Rivals expect you there, and one may slip in. But on the eve, those
                 who live there hold out for at least 3d to spare.
      doubted    Nobody waits for you, and rivals go by your route.
    Believed or doubted, a bill is then kept or broken:
      kept       You work there, and the walk to your chair costs just 2d a leg.
      broken     You work elsewhere, and lose 5 points of repute before you begin.

    Add "tonic", in full, to a plan, as in "f 10 g tonic", to sell it for that week.
    The patter takes 2 hours, which costs you 2 quick seats or 1 gentle. Villagers
    weigh only the price of the pull. Once the tooth is out, each customer who still
    has 3d buys a bottle for that. Bottles add to your takings, but not your repute.
    """
}
