// A broker for tests to drive by its requests, with no network and no disk, and a clock to set.
import ./commands
import ./plant { Name, Plant }
import ./plants { foam, fridges, plant_from }
import ./protocol
import ./state { State }
import ./subscription { Subscription }

pub data Broker { plant: Plant, state: State, now: Moment }

pub fn new_broker(layout: Str = fridges) -> Broker {
  var broker = Broker { plant: plant_from(layout), state: State(), now: Moment.epoch() + 24h }
  commands.start(edit broker.state, broker.plant, broker.now)
  broker
}

pub fn broker_after(reports: [Str], layout: Str = foam) -> Broker {
  var broker = new_broker(layout)
  for line in reports { broker.report(line) }
  broker
}

pub fn Broker.start_again_with(edit self, layout: Str) {
  @plant = plant_from(layout)
  commands.start(edit @state, @plant, @now)
}

pub fn Broker.report(edit self, line: Str) {
  :report(report) = protocol.parse(@plant, line) else panic("that's not a report")
  commands.apply(edit @state, @plant, report, @now)
}

pub fn Broker.reply_to(edit self, report: Str) -> Text {
  @report(report) catch e { return "ERR {e.name}" }
  "OK"
}

pub fn Broker.ask(self, line: Str) -> Text {
  :query(query) = protocol.parse(@plant, line) else panic("that's not a query")
  commands.answer(@state, @plant, query)
}

// The lines that the pager would be sent now.
pub fn Broker.news_for(self, edit pager: Subscription) -> Text {
  if not pager.has_news(@state, @now) { return "" }
  news = pager.take_news(@state, @now)
  news.map((station, notice) => protocol.notice_line(station, notice)).join("").trim_end()
}

// What a new pager with no limit hears of the station.
pub fn Broker.notice(self, station: Name) -> Text {
  var pager = Subscription()
  pager.watch(station)
  @news_for(edit pager)
}

pub fn Broker.warning_count(self) -> Int {
  @state.halt_warnings.size() + @state.slow_warnings.size()
}
