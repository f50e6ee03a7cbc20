// Opens the data of earlier builds, which saved an effect in each warning. The first of them kept
// all their warnings in the table "warnings", and later ones kept the slowdowns in "slowdowns".
// Today's warnings have another layout, so they're in new tables.
part of state

pub State is store.Tables {
  old_warnings as "warnings"
  old_slowdowns as "slowdowns"
}

data OldThreat { stop: Name, trouble: Trouble, conveyor: Name, effect: Effect = :halt }
data OldForecast { threat: OldThreat, time_ms: Int, work_ms: Int = 0 }
data OldWarning { threat: OldThreat, due_ms: Int, latest: OldForecast, work_ms: Int = 0 }

// Moves each of those warnings to its effect's table, with its countdown.
pub fn State.move_old_warnings(edit self) {
  rows = @old_warnings.all().to_list() + @old_slowdowns.all().to_list()
  for (name, saved) in rows {
    @warnings(saved.threat.effect).put(name, saved.upgraded())
    @old_warnings.remove(name)
    @old_slowdowns.remove(name)
  }
}

fn OldWarning.upgraded(self) -> Warning {
  OldForecast { threat, time_ms, work_ms } = @latest
  latest = Forecast { threat: threat.upgraded(), time_ms, work_ms }
  Warning { threat: @threat.upgraded(), due_ms: @due_ms, latest, work_ms: @work_ms }
}

fn OldThreat.upgraded(self) -> Threat {
  Threat { stop: @stop, trouble: @trouble, conveyor: @conveyor }
}
