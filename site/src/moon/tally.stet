import ./history { Event }

pub data Tally { cracks: Size, craters: Size }

pub fn Tally.of(events: [Event]) -> Tally {
  Tally {
    cracks: events.count(event => event.feature is :crack(_)),
    craters: events.count(event => event.feature is :crater(_)),
  }
}

pub fn Tally.in_words(self) -> Text {
  "{@cracks.with_noun("crack", "cracks")} and {@craters.with_noun("crater", "craters")}"
}
