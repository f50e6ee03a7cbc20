// A broker for tests to drive by its requests, with no network and no disk, and a clock to set.
import ./commands
import ./plant { Name, Plant }
import ./plants { foam, fridges, plant_from }
import ./protocol
import ./state { State }
import ./subscription { Subscription }

pub data Broker { plant: Plant, state: State, now: Moment }

pub fn new_broker(layout: Str = fridges) -> Broker {
  var broker = Broker { plant: plant_from(layout), state: State(), now: Moment.epoch() + 24h }
  commands.start(edit broker.state, broker.plant, broker.now)
  broker
}

pub fn broker_after(reports: [Str], layout: Str = foam) -> Broker {
  var broker = new_broker(layout)
  for line in reports { broker.report(line) }
  broker
}

pub fn Broker.start_again_with(edit self, layout: Str) {
  @plant = plant_from(layout)
  commands.start(edit @state, @plant, @now)
}

pub fn Broker.report(edit self, line: Str) {
  :report(report) = protocol.parse(@plant, line) else panic("that's not a report")
  commands.apply(edit @state, @plant, report, @now)
}

pub fn Broker.reply_to(edit self, report: Str) -> Text {
  @report(report) catch e { return "ERR {e.name}" }
  "OK"
}

pub fn Broker.ask(self, line: Str) -> Text {
  :query(query) = protocol.parse(@plant, line) else panic("that's not a query")
  commands.answer(@state, @plant, query)
}

pub fn Broker.news_for(self, edit pager: Subscription) -> Text {
  if not pager.has_news(@state, @now) { return "" }
  news = pager.take_news(@state, @now)
  news.map((station, notice) => protocol.notice_line(station, notice)).join("").trim_end()
}

pub fn Broker.notice(self, station: Name) -> Text {
  var subscription = Subscription()
  subscription.watch(station)
  protocol.notice_line(station, subscription.take_news(@state, @now).values()[0]).trim_end()
}

pub fn Broker.warning(self, station: Name) -> Text {
  warning =
    @state.halt_warnings.get(station) else @state.slow_warnings.get(station) else return "none"
  "{warning.threat.trouble.name} by {warning.threat.stop} in {warning.minutes_left(@now)}"
}

pub fn Broker.warning_count(self) -> Int {
  @state.halt_warnings.size() + @state.slow_warnings.size()
}
