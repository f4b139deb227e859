// The rules that `Yard.record` claims to keep.
part of yard

// A batch only leaves the pile that's drawn from, and only joins the one that's tipped on.
spec fn batches_stay_put(was: Piles, event: Event, now: Piles) -> Bool {
  every name: Text {
    every batch: Batch {
      spec gain = now.kg_at(name, batch) - was.kg_at(name, batch)
      (gain >= 0 or kg_drawn(event, name) > kg_tipped(event, name))
        and (gain <= 0 or kg_tipped(event, name) > kg_drawn(event, name))
    }
  }
}

spec fn oldest_left_first(was: Piles, name: Text, now: Piles) -> Bool {
  every gone: Batch {
    every kept: Batch {
      if now.kg_at(name, gone) < was.kg_at(name, gone) and now.kg_at(name, kept) > 0 {
        gone.arrived <= kept.arrived
      }
    }
  }
}

// What an event adds to the part of a pile that arrived before a day.
pub spec fn Yard.kg_gained_before(self, date: Date, event: Event, name: Text, day: Int) -> Int {
  match event {
    :load(_, target, kg) | :load_crushed(_, target, kg)
      if target == name and date.day_number() < day => kg
    :crush(source, target, kg) | :move(source, target, kg) => {
      moved = min(kg, @piles.kg_before(source, day))
      (if target == name { moved } else { 0 }) - (if source == name { moved } else { 0 })
    }
    :sell(source, kg) | :dispose(source, kg) if source == name =>
      -min(kg, @piles.kg_before(source, day))
    :dispose_ticket(source, kg, ticket) if source == name => if @arrival_of(ticket) is some(arrived)
        and arrived.day_number() < day {
      -kg
    } else {
      0
    }
    else => 0
  }
}

// Says exactly which piles are product after an event. Only a pass makes product of waste.
spec fn product_has_passed(was: Piles, event: Event, now: Piles) -> Bool {
  every name: Text {
    now.is_product(name) == match event {
      :load(_, target, _) | :load_crushed(_, target, _) | :crush(_, target, _) if target == name =>
        false
      :move(source, target, _) if target == name =>
        was.is_product(source) and (was.is_product(name) or was.kg_in(name) == 0)
      :lab_result(sample, :passed) => was.is_product(name) or was.is_covered(name, sample)
      :lab_result(sample, :failed) => was.is_product(name) and not was.is_touched(name, sample)
      else => was.is_product(name) and now.kg_in(name) > 0
    }
  }
}

// A sample never covers a pile that holds anything which wasn't there when it was taken. Otherwise
// it does, until its result comes or another sample fails the pile.
spec fn cover_is_complete(was: Piles, event: Event, now: Piles) -> Bool {
  every name: Text {
    every sample: Text {
      now.is_covered(name, sample) == match event {
        :sample(taken, pile) if taken == sample and pile == name => true
        :load(_, target, _) | :load_crushed(_, target, _) | :crush(_, target, _)
          if target == name => false
        :move(source, target, _) if target == name =>
          was.is_covered(source, sample) and (was.is_covered(name, sample) or was.kg_in(name) == 0)
        :lab_result(reported, _) if reported == sample => false
        :lab_result(reported, :failed) if was.is_touched(name, reported) => false
        else => was.is_covered(name, sample) and now.kg_in(name) > 0
      }
    }
  }
}

// A pile has the status of its worst part, so rubble stays rubble until all of it is crushed.
spec fn status_is_worst_part(was: Piles, event: Event, now: Piles) -> Bool {
  every name: Text {
    spec left = if was.kg_in(name) > kg_drawn(event, name) {
      was.grade_of(name)
    } else {
      bare_ground()
    }

    now.grade_of(name) == match event {
      :load(_, target, _) if target == name => grade(:rubble)
      :load_crushed(_, target, _) | :crush(_, target, _) if target == name =>
        min(left, grade(:untested))
      :move(source, target, _) if target == name => min(left, was.grade_of(source))
      :lab_result(sample, verdict) => was.grade_after_result(name, sample, verdict)
      else => left
    }
  }
}

// Until its result comes, a sample is tied to just the piles that its material has reached.
spec fn samples_follow_material(was: Piles, event: Event, now: Piles) -> Bool {
  every name: Text {
    every sample: Text {
      now.is_touched(name, sample) == match event {
        :sample(taken, pile) if taken == sample and pile == name => true
        :lab_result(reported, _) if reported == sample => false
        :crush(source, target, _) | :move(source, target, _) if target == name =>
          was.is_touched(source, sample) or was.is_touched(name, sample)
        else => was.is_touched(name, sample) and now.kg_in(name) > 0
      }
    }
  }
}

spec fn can_be_sampled(piles: Piles, name: Text) -> Bool {
  piles.by_name.get(name) is some(pile) and pile.quality.status != :rubble
}
