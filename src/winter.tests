test "a seed always gives the same winter" {
  expect invent(1, 5).sheets == invent(1, 5).sheets
  expect invent(1, 5).sheets != invent(2, 5).sheets
}

test "a winter has every kind of trouble" {
  sheets = invent(1, 24).sheets
  accounts = records.parse(sheets).accounts
  slips = accounts.flat_map(account => account.slips.values())
  expect slips.any(slip => slip.fill == :partial) and slips.any(slip => slip.fill == :full)
  expect slips.any(slip => time.days_between(slip.delivered, slip.received) > 7)
  expect sheets.slips.lines().size - 1 > slips.size
  expect accounts.any(account => not account.absences.is_empty())
}

test "the records are valid, and account for the oil in the real tanks" (seed: Int) {
  winter = invent(seed, 2)
  office = records.parse(winter.sheets)
  for round in rounds() { office.check_weather(round) }
  for account in office.accounts {
    days = winter.tanks[account.household.id]
    slips = account.slips.values()
    for at in 0..days.size - 1 {
      var gallons = days[at].gallons
      if slips.first_where(slip => slip.delivered == date_of(at)) is some(slip) {
        gallons += slip.gallons
        expect (slip.fill == :full) == (gallons == account.household.tank_gallons)
      }

      expect days[at + 1].gallons == max(gallons - days[at].wanted, 0)
    }
  }
}

test "a home burns more oil once its firewood is gone" (seed: Int) {
  var rng = random.new(seed)
  home = Home { ..invent_home(edit rng, 0), absence: none, firewood_ends: date_of(1) }
  with_wood = home.wanted_on(WeatherRow { date: date_of(0), high: 20, low: 10 }, edit rng)
  without_wood = home.wanted_on(WeatherRow { date: date_of(1), high: 20, low: 10 }, edit rng)
  expect without_wood > with_wood
}

test "whether a tank would run dry takes no account of the week's deliveries" {
  days = [20, 14, 200, 194, 188, 182, 176].map(gallons => TrueDay {
    gallons: Gallons(gallons),
    wanted: 6,
  })

  var winter = invent(1, 1)
  winter.tanks["H01"] = days
  expect winter.dry_on("H01", rounds()[0]) == date_of(3)
  winter.tanks["H01"][0].gallons = 42.1
  expect winter.dry_on("H01", rounds()[0]) is none
}

test "a gauge shows the nearest eighth, with halves up, and then down to a tenth of a gallon" {
  var winter = invent(1, 1)
  household = Household { ..records.parse(winter.sheets).accounts[0].household, opening_gallons: 0 }
  shown: List<(Gallons, Gallons, Gallons)> = [
    (250, 0, 0),
    (250, 15.6, 0),
    (250, 15.7, 31.2),
    (250, 234.3, 218.7),
    (250, 234.4, 250),
    (250, 250, 250),
    (160, 9.9, 0),
    (160, 10, 20),
    (160, 50, 60),
  ]
  for (tank_gallons, level, reading) in shown {
    winter.tanks["H01"][7].gallons = level
    expect winter.gauge(Household { ..household, tank_gallons }, date_of(7)) == reading
  }
}
