import ../stories/all { stories }
import ./version { whole }

test "leads are what the barber has heard, the most urgent first" {
  var station = Station(stories)
  expect leads(station).is_empty()
  station.hear(0, :tavi, Version.keeping([:what, :place]))
  expect leads(station)[0].retold
    == "Someone has lost a wedding ring behind the vent in Node Two for one reason or another."
  station.hear(1, :dov, whole)
  expect leads(station)
      .map(lead => (lead.title, lead.owner, lead.wish is not none, lead.weeks_left))
    == [("The shakes", :dov, true, 7), ("Someone has lost a wedding ring", none, false, 8)]
}
