import ../stories/all { helmet, ring, shakes, stories }
import ./version { whole }

test "leads are what the barber has heard, the most urgent first" {
  var station = Station(stories)
  expect leads(station).is_empty()
  station.hear(ring, :tavi, Version.keeping([:what, :place]))
  expect leads(station)[0].retold.map(it => it.words)
    == ["Someone has lost a wedding ring behind the vent in Node Two for one reason or another."]
  station.hear(shakes, :dov, whole)
  expect leads(station)
      .map(lead => (lead.title, lead.owner, lead.wish is not none, lead.weeks_left))
    == [("The shakes", :dov, true, 7), ("Someone has lost a wedding ring", none, false, 8)]
}

test "a card has each version that adds something, and no other" {
  var station = Station(stories)
  station.hear(helmet, :kit, Version.keeping([:what]))
  station.hear(helmet, :marit, whole.blurring(:place))
  station.hear(helmet, :kit, whole.blurring(:why))
  station.hear(helmet, :yuna, whole.blurring(:why))
  expect leads(station)[0].retold.map(it => it.words) == [
    "Yuna has been having panic attacks somewhere aboard ever since a helmet filled with water.",
    "Yuna has been having panic attacks in the suit room for one reason or another.",
  ]
  station.hear(helmet, :yuna, whole)
  expect leads(station)[0].retold.size == 1
}
