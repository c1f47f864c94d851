// The state of the interface, and what the player can do to it. This knows nothing about the
// screen, and takes its wording from messages.stet.
import ./land { Column, Plot, Row }
import ./messages
import ./orders { Order }
import ./outlook { Assumptions }
import ./preview { Preview }
import ./upkeep
import ./village { Village }

pub type App {
  pub readonly game: Village,
  pub readonly cursor: Plot = village.first_well,
  pub page: Page = :oasis,
  // While the outlook is open, it covers the page.
  pub preview: Preview? = none,
  pub readonly assumed: Assumptions = Assumptions {},
  // The first row that was in view, if the outlook covered the record while that was scrolled back.
  pub record_top: Size? = none,
  pub dialog: Dialog? = none,
  pub readonly lens: Lens = :picture,
  // What came of the last thing that the player did.
  pub readonly notice: Notice = :quiet,
  // The game and the cursor as they were before each of this season's orders. The whole App is
  // copied for every key, and freezing these games lets the copies share them.
  before_orders: List<(Frozen<Village>, Plot)> = [],
}
  // The game that's played always has its seed's weather.
  claim @game.forecast is none and every (earlier, _) in @before_orders { earlier.forecast is none }
  // Taking an order back never turns back time, puts water back or gets rid of salt.
  claim every (earlier, _) in @before_orders {
    earlier.seasons_passed == @game.seasons_passed
      and earlier.oasis.soils == @game.oasis.soils
      and identical(earlier.oasis.aquifer, @game.oasis.aquifer)
  }

pub type Page = oasis | record
pub type Dialog = help | quit

// What the map shows on each plot.
pub type Lens = picture | fall | salt

pub type Notice = quiet | news(Text) | refusal(Text)

pub const seed_count = 100_000

pub fn App.new(seed: Int) -> App { App { game: Village.new(seed) } }

// Starts again, with other weather.
pub fn App.restart(edit self) {
  claim @game.seed != old @game.seed

  self = App.new((@game.seed.floor_mod(seed_count) + 1) % seed_count)
}

// A game isn't saved, so quitting would throw this one away.
pub fn App.is_midgame(self) -> Bool {
  (@game.seasons_passed > 0 or not @before_orders.is_empty()) and not @game.is_over()
}

// The cursor stops at the edge of the map.
pub fn App.move_cursor(edit self, east: Int, south: Int) {
  edit cursor = if edit @preview is some(visit) { visit.cursor } else { @cursor }
  column = Column.of(cursor.column + east) else return
  row = Row.of(cursor.row + south) else return
  cursor = Plot { column, row }
}

pub fn App.next_lens(edit self) {
  edit lens = if edit @preview is some(visit) { visit.lens } else { @lens }
  lens = Lens.all[(Int(lens) + 1) % Lens.all.size]
}

pub fn App.order(edit self, order: Order) {
  claim is_refused_or_undoable(old self, self)

  // It's carried out at the cursor whenever it has a plan that the store can pay for.
  claim if orders.plan(old @game.oasis, old @cursor, order) returns planned {
    planned.cost > old @game.store
      or (@game.oasis.site(old @cursor) == planned.site
        and @game.store == old @game.store - planned.cost)
  }

  before = Frozen.of(@game)
  cost = @game.order(@cursor, order) catch reason {
    @notice = :refusal(messages.refusal(reason))
    return
  }

  @before_orders.push((before, @cursor))
  @notice = :news(messages.order_news(order, @cursor, @game, cost))
}

// Gives every grove the turns of the one under the cursor.
pub fn App.copy_turns(edit self) {
  claim is_refused_or_undoable(old self, self)

  :grove(palms) = @game.oasis.site(@cursor) else {
    @notice = :refusal(messages.no_turns_to_copy)
    return
  }

  @before_orders.push((Frozen.of(@game), @cursor))
  @game.set_all_turns(palms.turns)
  @notice = :news(messages.all_turns_news(palms.turns))
}

pub fn App.undo(edit self) {
  claim if (old @before_orders).last() is some((game, _)) {
    @game == game.value
  } else {
    @game == old @game
  }

  (game, cursor) = @before_orders.pop() else {
    @notice = :refusal(messages.nothing_to_undo)
    return
  }

  @game = game.value
  @cursor = cursor
  @notice = :news(messages.undone)
}

pub fn App.pass_season(edit self) {
  // One season passes, and the standing orders are carried out only as part of that.
  claim Village.pass_season.calls.size == 1
  claim if not (old @game).is_over() {
    upkeep.keep_wells_deep.calls.size == Int(old @game.seasons_passed % 4 == 3)
  }

  @before_orders.clear()
  @notice = match @game.pass_season() {
    some(ended) => :news(messages.harvest_news(ended.entry, ended.tally))
    none => :quiet
  }

  if @game.is_over() {
    @page = :record
    @notice = :news(messages.game_over)
  }
}

pub fn App.pass_to_harvest(edit self) {
  // It never goes past the next harvest, so the player doesn't lose a chance to give orders.
  claim @game.seasons_passed <= old @game.seasons_passed / 4 * 4 + 4
  claim @game.is_over() or @game.seasons_passed == old @game.seasons_passed / 4 * 4 + 4

  @pass_season()
  while @game.season() != :winter and not @game.is_over() { @pass_season() }
}

// This does nothing once the game is over.
pub fn App.open_outlook(edit self) {
  claim has_only_looked(old self, self)

  if not @game.is_over() { @preview = @look_ahead(@cursor, @lens) }
}

fn App.look_ahead(self, cursor: Plot, lens: Lens) -> Preview {
  Preview(@game, @before_orders.first().map(((earlier, _)) => earlier), @assumed, cursor, lens)
}

pub fn App.switch_drought(edit self) {
  @assume(Assumptions { ..@assumed, has_drought: not @assumed.has_drought })
}

pub fn App.switch_deepening(edit self) {
  @assume(Assumptions { ..@assumed, deepens: not @assumed.deepens })
}

fn App.assume(edit self, assumed: Assumptions) {
  shown = @preview else return
  @assumed = assumed
  var changed = @look_ahead(shown.cursor, shown.lens)
  changed.choose(shown.chosen)
  @preview = changed
}

pub fn App.close_outlook(edit self) { @preview = none }

// Says that an order was either refused, and cost nothing, or else can be taken back.
spec fn is_refused_or_undoable(before: App, after: App) -> Bool {
  if after.notice is :refusal(_) {
    after.game == before.game and after.before_orders == before.before_orders
  } else {
    after.before_orders == before.before_orders + [(Frozen.of(before.game), before.cursor)]
  }
}

// Says that nothing has changed but the outlook and its switches. So the game, the orders that can
// be undone, the page, the cursor and the lens are all as they were.
pub spec fn has_only_looked(before: App, after: App) -> Bool {
  identical(after, App { ..before, preview: after.preview, assumed: after.assumed })
}
