// The safety rule. The ground knows everybody's route and every attempt that's under way, and
// nobody can move or start an attempt except through it.
import ./events { Field }
import ./geometry { Point }
import ./route { Route }
import ./scorecard { AthleteId }
import ./stadium { is_in_danger_area, share_ground }
import ./warm_up { Tick }

pub type Person = athlete(AthleteId) | official(Field)

// An attempt closes its danger area to everyone but the athlete, up to and including `until`.
pub data Closure { field: Field, athlete: Person, until: Tick }

// What's in an attempt's way.
pub type Obstacle = attempt_at(Field) | inside(Person) | due_through(Person)

pub type Ground {
  pub readonly now: Tick = 0,
  pub readonly routes: Map<Person, Route>,
  pub readonly closures: List<Closure> = [],
}
  // While an attempt is under way, nobody else is in its danger area or will come into it.
  claim every closure in @closures {
    every person, route in @routes {
      person == closure.athlete or stays_out(route, closure.field, @now, closure.until)
    }
  }

  // Two attempts are never under way on the same ground.
  claim every later in 0..@closures.size {
    every earlier in 0..later {
      not share_ground(@closures[earlier].field, @closures[later].field)
    }
  }

  claim every method { keeps_ground(old self, self) }

// The clock never goes back, no area is opened early, and the ground never loses sight of anyone.
pub spec fn keeps_ground(before: Ground, after: Ground) -> Bool {
  after.now >= before.now
    and (every closure in before.closures {
      closure.until < after.now or after.closures.has(closure)
    })
    and every person, _ in before.routes { after.routes.has(person) }
}

spec fn stays_out(route: Route, field: Field, from: Int, until: Int) -> Bool {
  every tick: Tick {
    if from <= tick <= until { not is_exposed(route, field, tick) }
  }
}

pub fn Ground.new(take routes: Map<Person, Route>) -> Ground { Ground { routes } }

pub fn is_exposed(route: Route, field: Field, tick: Tick) -> Bool {
  is_in_danger_area(field, route.place_at(F64(tick)))
}

fn enters(route: Route, field: Field, from: Tick, until: Tick) -> Bool {
  claim result == not stays_out(route, field, from, until)

  for tick in from..=until {
    if is_exposed(route, field, tick) { return true }
  }

  false
}

pub fn Ground.place_of(self, person: Person) -> Point { @routes[person].place_at(F64(@now)) }
pub fn Ground.is_at_rest(self, person: Person) -> Bool { @routes[person].end_tick() <= @now }

// The attempt that this route would run into, if there is one.
pub fn Ground.crossed_by(self, route: Route) -> Field? {
  claim (result is none)
    == every closure in @closures { stays_out(route, closure.field, @now, closure.until) }

  for closure in @closures {
    if enters(route, closure.field, @now, closure.until) { return closure.field }
  }

  none
}

// Gives someone a new route. Returns false, and changes nothing, if it isn't safe.
pub fn Ground.send(edit self, person: Person, take route: Route) -> Bool {
  claim result == ((old self).crossed_by(route) is none)
  claim if result { identical(@routes.get(person), some(route)) } else { identical(self, old self) }

  if @crossed_by(route) is not none { return false }
  @routes[person] = route
  true
}

// Why this attempt can't start now, if it can't. The route is the athlete's own.
pub fn Ground.obstacle_to(self, attempt: Closure, route: Route) -> Obstacle? {
  // An attempt is held for these reasons, and for no others.
  claim (result is none)
    == ((every closure in @closures { not share_ground(closure.field, attempt.field) })
      and (every closure in @closures { stays_out(route, closure.field, @now, closure.until) })
      and every person, other in @routes {
        person == attempt.athlete or stays_out(other, attempt.field, @now, attempt.until)
      })

  for closure in @closures {
    if share_ground(closure.field, attempt.field) { return :attempt_at(closure.field) }
  }

  if @crossed_by(route) is some(field) { return :attempt_at(field) }

  for person, other in @routes {
    if person != attempt.athlete and enters(other, attempt.field, @now, attempt.until) {
      return if is_exposed(other, attempt.field, @now) {
        :inside(person)
      } else {
        :due_through(person)
      }
    }
  }

  none
}

// Starts an attempt. Returns false, and changes nothing, if it's held.
pub fn Ground.begin(edit self, attempt: Closure, take route: Route) -> Bool {
  claim result == ((old self).obstacle_to(attempt, route) is none)
  claim if result { @closures == old @closures + [attempt] } else { identical(self, old self) }
  claim if result { identical(@routes.get(attempt.athlete), some(route)) }
  claim @now == old @now

  if @obstacle_to(attempt, route) is not none { return false }
  @routes[attempt.athlete] = route
  @closures.push(attempt)
  true
}

pub fn Ground.tick(edit self) {
  now = @now + 1
  @closures.retain(closure => closure.until >= now)
  @now = now
}
