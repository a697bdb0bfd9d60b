import ./samples { offer, throbbing }

fn chosen_barber(villager: Villager, offers: [Offer], weeks_left: Size = 9) -> Text {
  villager.choose(offers, Outlook { weeks_left })?.barber.name else "nobody"
}

test "an ache worsens every three weeks, until the tooth is pulled" {
  var villager = Villager { ..throbbing, tooth: :rotting(-1) }, aches = List<Text>()
  for _ in 0..9 {
    aches.push(villager.tooth.ache()?.name else "quiet")
    villager.rot(1)
  }

  expect aches.join(" ") == "quiet twinge twinge twinge throb throb throb agony agony"
  villager.tooth = :pulled
  villager.rot(100)
  expect not villager.is_aching()
}

test "the ache and the reputation are weighed against the fee, the walk and the dread" {
  expect throbbing.gain(offer(:you, 4)) == 7
  expect throbbing.gain(Offer { ..offer(:you, 4), reputation: 39 }) == 10
  expect throbbing.gain(offer(:you, 4, town: :eyetooth)) == -1
  expect throbbing.gain(Offer { ..offer(:you, 4, town: :fangfoss), day: :eve }) == -1
  expect throbbing.gain(offer(:you, 4, :quick)) == 6
  expect Villager { ..throbbing, temper: :timid }.gain(offer(:you, 4, :quick)) == 1
  expect Villager { ..throbbing, temper: :timid }.gain(offer(:you, 4)) == 7
  expect Villager { ..throbbing, tooth: :rotting(0) }.gain(offer(:you, 4)) == 2
  expect Villager { ..throbbing, tooth: :rotting(6) }.gain(offer(:you, 4)) == 13
}

test "the walk to a barber who came as promised costs 2d a leg" {
  promised = Offer { ..offer(:you, 4, town: :dentdale), is_as_promised: true }
  expect throbbing.gain(promised) == 1
  expect chosen_barber(throbbing, [offer(:hob, 0, town: :dentdale), promised]) == "you"
}

test "a villager pays up to what relief is worth, and up to their last penny" {
  expect chosen_barber(throbbing, [offer(:you, 11)]) == "you"
  expect chosen_barber(throbbing, [offer(:you, 12)]) == "nobody"
  expect chosen_barber(Villager { ..throbbing, purse: 5 }, [offer(:you, 5)]) == "you"
  expect chosen_barber(Villager { ..throbbing, purse: 5 }, [offer(:you, 6)]) == "nobody"
  expect chosen_barber(throbbing, [offer(:you, Int.max_value(), :quick, :dentdale)]) == "nobody"
  expect chosen_barber(throbbing, []) == "nobody"
}

test "a villager walks only if it saves more than the walk costs" {
  expect chosen_barber(throbbing, [offer(:you, 8), offer(:hob, 5, town: :fangfoss)]) == "you"
  expect chosen_barber(throbbing, [offer(:you, 8), offer(:hob, 3, town: :fangfoss)]) == "hob"
}

test "a villager settles for a worse offer if they can't pay for the better" {
  famous = Offer { ..offer(:widow, 9), reputation: 60 }
  expect chosen_barber(throbbing, [famous, offer(:hob, 8)]) == "widow"
  expect chosen_barber(Villager { ..throbbing, purse: 8 }, [famous, offer(:hob, 8)]) == "hob"
}

test "the first of equal offers wins" {
  expect chosen_barber(throbbing, [offer(:you, 8), offer(:fox, 8)]) == "you"
}

test "the thrifty wait for a bargain, until the season runs out" {
  thrifty = Villager { ..throbbing, temper: :thrifty }
  expect chosen_barber(thrifty, [offer(:you, 7)]) == "you"
  expect chosen_barber(thrifty, [offer(:you, 8)]) == "nobody"
  expect chosen_barber(thrifty, [offer(:you, 8)], weeks_left: 3) == "you"
  expect chosen_barber(thrifty, [offer(:you, 11)], weeks_left: 0) == "you"
}

test "a town that expects you holds out for 3d, or for more if thrift already does" {
  (home, temper, weeks_left, most) = each(
    (Town.acheford, Temper.steady, 9, 8),
    (Town.acheford, Temper.thrifty, 9, 7),
    (Town.acheford, Temper.thrifty, 1, 8),
    (Town.bridgework, Temper.steady, 9, 3),  // A neighbor just pays for the walk.
  )
  villager = Villager { ..throbbing, home, temper }
  outlook = Outlook { weeks_left, awaiting_you: :acheford }
  expect villager.finds_worthwhile(Offer { ..offer(:fox, most), day: :eve }, outlook)
  expect not villager.finds_worthwhile(Offer { ..offer(:fox, most + 1), day: :eve }, outlook)
}

test "not even a free pull tempts someone with no ache" {
  tooth = each(Tooth.pulled, Tooth.rotting(-1))
  expect chosen_barber(Villager { ..throbbing, tooth }, [offer(:you, 0)]) == "nobody"
}

test "each town starts with 40 villagers, who have a bad tooth and that town's means" (seed: Int) {
  var rng = random.new(seed)
  villagers = populate(edit rng)
  for at, town in Town.all {
    (least, most) = [(5, 18), (3, 12), (8, 26)][at % 3]
    locals = villagers.filter(villager => villager.home == town)
    expect locals.size == 40
    expect locals.all(villager => least <= villager.purse <= most and villager.tooth != :pulled)
  }

  // The towns are mixed in the queue, and `help` promises about a third of each temper.
  expect not villagers.map(villager => Int(villager.home)).is_sorted()
  for temper in Temper.all {
    expect 40 <= villagers.count(villager => villager.temper == temper) <= 120
  }
}
