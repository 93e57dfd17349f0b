// The state of the game. This module knows nothing about the screen.
import ./farm { Farm }
import ./forecast { Forecast }
import ./grid { Heading, Spot }
import ./maze { last_tick }
import ./preview { Preview }
import ./route { Refusal, Route }
import ./week { Day, count_within_wish }

// The game and --seed share this type, so any seed that's on the screen can be asked for again.
pub type Seed = u32

pub type Phase = briefing | mowing | paused | closed

// What a pause has to tell the player: why a key added no leg, or who ended the last route.
pub type Notice = refused(Refusal) | in_the_way(Int)

// Visitors are known by their place in the day's list of visits. `chosen` is the one whom the
// player last asked to watch. `unseen_visits` is how many were inside when the player ended the
// day.
pub type App {
  pub readonly seed: Seed,
  pub readonly day: Day,
  pub readonly phase: Phase = :briefing,
  pub readonly farm: Farm,
  pub readonly forecasts: Map<Int, Forecast>,
  pub readonly route: Route = Route.new(),
  pub readonly preview: Preview? = none,
  pub readonly notice: Notice? = none,
  pub readonly is_asking_to_quit: Bool = false,
  pub readonly unseen_visits: Size = 0,
  chosen: Int? = none,
  earlier_stars: Int = 0,
}
  // The day closes just when all of its guests are in the book or have stayed home.
  claim @farm.maze.visits.size == @day.guests
  claim (@phase is :closed) == @farm.maze.is_over()

  // Nobody stays home from a day that's still going, and none of its visits has finished unseen.
  claim @phase is :closed or @farm.maze.home_count() == 0
  claim @phase is :closed or @unseen_visits == 0

  // The forecasts are never out of date.
  claim identical(@forecasts, forecast.look_ahead(@farm.maze))

  // A route leads on from the mower, and its preview is never out of date either.
  claim @route.leaves_from(@farm.mower.at)
  claim if @phase is :briefing | :closed { @route.is_empty() }
  claim @notice is none or @phase is :paused
  claim (@preview is none) == @route.is_empty()
  claim identical(@preview, preview.look_ahead(@farm, @route))

// Whether this is the briefing, with the maze and guests that its seed and day always give.
spec fn App.is_at_dawn(self) -> Bool {
  @phase is :briefing and identical(@farm, Farm.new(@seed, @day))
}

pub fn App.new(seed: Seed, day: Day) -> App {
  claim result.seed == seed and result.day == day and result.is_at_dawn()

  farm = Farm.new(seed, day)
  App { seed, day, forecasts: forecast.look_ahead(farm.maze), farm }
}

pub fn App.is_won(self) -> Bool { @day.is_won(@farm.maze.book()) }

pub spec fn App.is_lost(self) -> Bool { @day.guests - @farm.maze.count_past_delight() < @day.quota }

// Whether the day is still going, though too many guests have missed for it to be won.
pub fn App.is_out_of_reach(self) -> Bool {
  claim result == (@phase is :mowing | :paused and @is_lost())

  @phase is :mowing | :paused and @day.guests - @farm.maze.missed_count() < @day.quota
}

// Returns the stars of the days that were won, and of today so far.
pub fn App.stars(self) -> Int {
  @earlier_stars + @farm.maze.book().sum(entry => entry.stars())
}

pub fn App.steer(edit self, heading: Heading) {
  claim identical(self, App { ..old self, farm: @farm, route: @route, preview: @preview })
  claim identical(@farm.maze, old @farm.maze)
  claim if @phase is :mowing { @route.is_empty() } else { identical(self, old self) }

  if @phase is not :mowing { return }
  (@route, @preview) = (Route.new(), none)
  @farm.steer(heading)
}

// Whether nothing differs but the route, and what's said about it.
spec fn App.is_redrawn(self, before: App) -> Bool {
  identical(self, App { ..before, route: @route, preview: @preview, notice: @notice })
}

pub fn App.add_leg(edit self, heading: Heading) {
  claim @is_redrawn(old self)

  if @phase is not :paused { return }
  @notice = @route.add_leg(@farm.mower, heading).map(refusal => Notice.refused(refusal))
  @preview = preview.look_ahead(@farm, @route)
}

pub fn App.remove_leg(edit self) {
  claim @is_redrawn(old self)
  claim if @phase is :paused { @route.legs == max(old @route.legs - 1, 0) }

  if @phase is not :paused { return }
  @route.remove_leg()
  (@preview, @notice) = (preview.look_ahead(@farm, @route), none)
}

pub fn App.clear_route(edit self) {
  claim @is_redrawn(old self)
  claim if @phase is :paused { @route.is_empty() }

  if @phase is not :paused { return }
  (@route, @preview, @notice) = (Route.new(), none, none)
}

pub fn App.tick(edit self) {
  // A tick that panicked or hung would stop the mower, and leave the guests in for good.
  claim never panics
  claim terminates

  // No time passes in a pause or on a page.
  claim if old @phase is :mowing {
    @farm.maze.now == old @farm.maze.now + 1 and identical(self, App {
      ..old self,
      farm: @farm,
      forecasts: @forecasts,
      phase: @phase,
      route: @route,
      preview: @preview,
      notice: @notice,
    })
  } else {
    identical(self, old self)
  }

  // A lost day stays lost, and no tick makes a guest stay home.
  claim if (old self).is_lost() { @is_lost() }
  claim @farm.maze.home_count() == (old @farm).maze.home_count()

  // A route goes on toward the same end, or comes to it. Without one, nothing pauses the game.
  claim if old @phase is :mowing {
    if old @preview is some(shown) {
      @is_bound_for(shown) or @has_ended_as(shown)
    } else {
      @phase is not :paused and @route.is_empty()
    }
  }

  if @phase is not :mowing { return }
  prove @farm.maze.now < last_tick
  spec promised = preview.outcome(@farm, @route)
  prove if @preview is some(shown) {
    identical(promised, some((shown.farm, shown.ending)))
      and identical(shown.forecasts, forecast.look_ahead(shown.farm.maze))
  }

  if @route.is_empty() {
    @farm.tick()
  } else if @route.follow(edit @farm) is some(ending) {
    prove identical(promised, some((@farm, ending)))
    (@route, @phase) = (Route.new(), :paused)
    if ending is :blocked(place) { @notice = :in_the_way(place) }
  } else {
    prove identical(promised, preview.outcome(@farm, @route))
  }

  @forecasts = forecast.look_ahead(@farm.maze)
  @preview = preview.look_ahead(@farm, @route)
  if @farm.maze.is_over() { @phase = :closed }
}

// Whether the mower is on its way, and the preview still shows this end.
pub spec fn App.is_bound_for(self, shown: Preview) -> Bool {
  @phase is :mowing
    and @preview is some(latest)
    and latest.ending == shown.ending
    and identical(latest.farm, shown.farm)
    and identical(latest.forecasts, shown.forecasts)
}

// Whether the game has stopped just where this preview said, and for the same reason.
pub spec fn App.has_ended_as(self, shown: Preview) -> Bool {
  identical(@farm, shown.farm)
    and identical(@forecasts, shown.forecasts)
    and @route.is_empty()
    and match shown.ending {
      :arrived => @phase is :paused and @notice is none
      :blocked(place) => @phase is :paused and @notice == :in_the_way(place)
      :closed => @phase is :closed
    }
}

pub fn App.pause(edit self) {
  claim identical(self, App { ..old self, phase: @phase })

  if @phase is :briefing | :mowing { @phase = :paused }
}

// Starts the mower, after the briefing or a pause.
pub fn App.resume(edit self) {
  // Play picks up just where it was left.
  claim if old @phase is :closed {
    identical(self, old self)
  } else {
    identical(self, App {
      ..old self,
      phase: :mowing,
      notice: none,
      farm: @farm,
      preview: @preview,
    }) and identical(@farm, if @route.is_empty() { old @farm } else { (old @farm).without_turns() })
  }

  if @phase is :closed { return }
  (@phase, @notice) = (:mowing, none)
  if not @route.is_empty() { @farm.forget_turns() }
  @preview = preview.look_ahead(@farm, @route)
}

// Pauses, and asks whether the player really means to quit.
pub fn App.ask_to_quit(edit self) {
  claim identical(self, App { ..old self, phase: @phase, is_asking_to_quit: @phase is :paused })

  @pause()
  @is_asking_to_quit = @phase is :paused
}

pub fn App.stop_asking(edit self) { @is_asking_to_quit = false }

// Opens the exit book, if the day can't be won.
pub fn App.end_lost_day(edit self) {
  claim never panics
  claim terminates
  claim if old @phase is :mowing | :paused and (old self).is_lost() {
    @phase is :closed and @is_lost() and @farm.maze.follows_early_close((old @farm).maze)
  } else {
    identical(self, old self)
  }

  claim (@seed, @day, @earlier_stars) == (old @seed, old @day, old @earlier_stars)

  // It calls a visit unseen just when that guest was inside as the day was ended.
  claim if @phase != old @phase {
    @unseen_visits == (old @farm).maze.visits.count(visit => visit.stage is :inside(_))
  }

  if not @is_out_of_reach() { return }
  @unseen_visits = @farm.maze.inside().size
  @farm.close_early()
  @forecasts = forecast.look_ahead(@farm.maze)
  (@phase, @route, @preview, @notice) = (:closed, Route.new(), none, none)
}

// Closes the exit book, and opens the briefing for whichever day comes next.
pub fn App.leave_book(edit self) {
  // The player goes on just when the day has ended with its quota delighted.
  claim if old @phase is :closed
      and count_within_wish((old @farm).maze.book()) >= (old @day).quota {
    @day == ((old @day).next() else :monday)
      and @seed == (old @seed + (if old @day is :saturday { 1 } else { 0 })) % 4_294_967_296
  } else {
    @day == old @day and @seed == old @seed
  }

  claim if old @phase is :closed { @is_at_dawn() } else { identical(self, old self) }

  if @phase is not :closed { return }
  if not @is_won() {
    @restart_day()
  } else if @day.next() is some(next) {
    self = App { ..App.new(@seed, next), earlier_stars: @stars() }
  } else {
    self = App.new(@seed +% 1, :monday)
  }
}

pub fn App.restart_day(edit self) {
  claim @seed == old @seed and @day == old @day and @is_at_dawn()

  self = App { ..App.new(@seed, @day), earlier_stars: @earlier_stars }
}

// Returns the visitor whose walk is shown. Unless the player chose one who's still inside, it's
// whoever is due out first and can still be delighted.
pub fn App.watched(self) -> Int? {
  claim if result is some(place) { @is_inside(place) } else { @farm.maze.people().is_empty() }
  claim if @chosen is some(place) and @is_inside(place) {
    result == place
  } else {
    every place in 0..@farm.maze.visits.size {
      if @has_hope(place) {
        result is some(shown) and @has_hope(shown) and @due(shown) <= @due(place)
      }
    }
  }

  maze = @farm.maze
  inside = maze.inside()
  if @chosen is some(place) and inside.has(place) { return place }
  inside.min_by(place => {
    guest = maze.visits[place].guest
    (maze.now > guest.arrival + guest.longest(), guest.arrival + guest.wish)
  })
}

spec fn App.is_inside(self, place: Int) -> Bool {
  @farm.maze.visits.get(place) is some(visit) and visit.stage is :inside(_)
}

// Whether this visitor is inside, and hasn't been for more than five quarters of their wish.
spec fn App.has_hope(self, place: Int) -> Bool {
  @farm.maze.visits.get(place) is some(visit)
    and visit.stage is :inside(_)
    and 4 * (@farm.maze.now - visit.guest.arrival) <= 5 * visit.guest.wish
}

spec fn App.due(self, place: Int) -> Int {
  visit = @farm.maze.visits.get(place) else return 0
  visit.guest.arrival + visit.guest.wish
}

pub fn App.watched_walk(self) -> Set<Spot> {
  place = @watched() else return Set()
  if @preview is some(ahead) { return ahead.walk(place) }
  @forecasts.get(place)?.walk else panic("everyone inside has a forecast")
}

pub fn App.watch_next(edit self) {
  claim identical(self, App { ..old self, chosen: @chosen })

  // It picks someone who's inside, and someone new unless there's nobody else.
  claim if (old self).watched() is some(shown) {
    @chosen is some(picked) and @is_inside(picked) and every place in 0..@farm.maze.visits.size {
      if place != shown and @is_inside(place) { picked != shown }
    }
  }

  current = @watched() else return
  inside = @farm.maze.inside()
  @chosen = inside.first_where(place => place > current) else inside.first()
}
