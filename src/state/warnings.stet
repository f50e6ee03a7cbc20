// Keeps both tables of warnings up to date with the stops and the counts.
part of state

pub fn State.warnings(self, effect: Effect) -> edit Warnings {
  match effect {
    :halt => @halt_warnings
    :slowdown => @slow_warnings
  }
}

pub fn State.update_warnings(edit self, plant: Plant, change: Change, now: Moment) {
  claim @warns_in_time(plant, now)
  claim if change is :plant_file or (old self).blames_only_stops() { @blames_only_stops() }
  claim if change is :plant_file or (old self).stays_in_plant(plant) { @stays_in_plant(plant) }
  claim if change is not :lone_station or (old self).blames_rightly(plant) {
    @blames_rightly(plant)
  }

  claim change is :plant_file or every effect: Effect {
    passes.obeys_countdown_rules(
      @warnings(effect),
      (old self).warnings(effect),
      plant,
      change.news,
      now,
    )
  }

  situation = Situation(plant, @stops, @loads(plant))
  for effect in Effect.all {
    passes.run(edit @warnings(effect), effect, situation, change, now)
  }

  proof foreseen_is_warned(situation, self, now)
}

// ## For proofs

// Only the plant's stations have warnings, and only their stops are blamed.
pub spec fn State.stays_in_plant(self, plant: Plant) -> Bool {
  every effect: Effect, name: Name { passes.is_in_plant(plant, name, @warnings(effect).row(name)) }
}

pub spec fn State.blames_rightly(self, plant: Plant) -> Bool {
  every effect: Effect {
    warnings.blames_rightly(@warnings(effect), effect, @stops, plant)
  }
}

// A stopped station has no warning. Every other one that conveyors tie to a stopped step is warned
// of a halt, and next to that step it's due by the time that the parts or the room between them can
// last.
pub spec fn State.warns_in_time(self, plant: Plant, now: Moment) -> Bool {
  (every station in plant.stations {
    @stops.row(station.name) is none
      or (@halt_warnings.row(station.name) is none and @slow_warnings.row(station.name) is none)
  })
    and every conveyor in plant.conveyors {
      @tallies.row(conveyor.name) is some(tally)
        and @is_warned_across(plant, conveyor.from, conveyor.to, tally.entered - tally.left, now)
        and @is_warned_across(
          plant,
          conveyor.to,
          conveyor.from,
          conveyor.capacity - (tally.entered - tally.left),
          now,
        )
    }
}

// `step` can only get `slack` pieces ahead of its `neighbor`.
spec fn State.is_warned_across(
  self,
  plant: Plant,
  neighbor: StepId,
  step: StepId,
  slack: Int,
  now: Moment,
) -> Bool {
  every station in plant.stations {
    if station.step == step and @stops.row(station.name) is none {
      if is_stopped(@stops, plant, neighbor) {
        @halt_warnings.row(station.name) is some(warning)
          and warning.due_ms <= now.ms() + max(slack, 0) * slowest_cycle_ms(plant)
      } else {
        @halt_warnings.row(station.name) is not none or every other in plant.stations {
          other.step != neighbor or @halt_warnings.row(other.name) is none
        }
      }
    }
  }
}

proof fn foreseen_is_warned(situation: Situation, state: State, now: Moment) {
  require identical(situation.stops, state.stops), state.are_loads(situation.plant, situation.loads)
  require foresees_halts(situation.halts, situation.stops, situation.plant, situation.loads)
  require passes.are_due_in_time(state.halt_warnings, :halt, situation, now)
  require passes.are_due_in_time(state.slow_warnings, :slowdown, situation, now)
  claim state.warns_in_time(situation.plant, now)
}
