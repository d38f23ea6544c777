// Which screen the player is on, what they can ask for, and what they're told if it can't be done.
import ./crowd { Crowd, Guest }
import ./night { Move, Night }
import ./notice { Notice }
import ./order { Order }
import ./pizza { Pizza }
import ./rail
import ./refusal { Refusal }
import ./ticket { TicketNumber }

// The clock runs only while the player is cooking. The help holds the screen that it covers.
pub type Screen = menu | help(Screen) | cooking | served(Order, Pizza) | takings

pub type App {
  pub readonly screen: Screen = :menu,
  pub readonly crowd: Crowd = :quiet,
  pub readonly night: Night,
  next_seed: Int,
  last_notice: Notice? = none,
}
  // Within a night, nothing that the player asks for moves the clock, browns a slice or changes a
  // cold patch.
  claim every method except [tick, open, open_for] {
    @night.now == old @night.now and @night.oven.has_not_cooked_since(old @night.oven)
  }

  // Nor does it change the fire, unless it's to put on a log that has been carried there.
  claim every method except [tick, open, open_for] {
    @night.oven.fire == old @night.oven.fire or @night.oven.has_fed_fire_since(old @night.oven)
  }

  // As soon as a guest is served, the screen has their pizza and their order. It's never raw dough.
  claim every method except [open, open_for] {
    @night.visits.size == old @night.visits.size and every i, visit in @night.visits {
      if visit.status is :served(pizza) and visit != (old @night.visits)[i] {
        @screen == :served(visit.guest.order, pizza)
          and any slice in pizza.slices { slice.bottom > 0 }
      }
    }
  }

pub fn App.new(seed: Int) -> App { App { night: Night([]), next_seed: seed } }

// Moves the menu's choice by this many places, as far as either end.
pub fn App.choose_crowd(edit self, places: Int) {
  if Crowd.all.get(Int(@crowd) + places) is some(crowd) { @crowd = crowd }
}

pub fn App.open(edit self) {
  @open_for(@crowd.invite(@next_seed))
  @next_seed = @next_seed +% 1  // Any number is a seed, so this may wrap.
}

// A night begins on the help page, so that there's time to read it.
pub fn App.open_for(edit self, guests: [Guest]) {
  require not guests.is_empty()

  @night = Night(guests)
  @last_notice = none
  @screen = :help(:cooking)
}

pub fn App.pause(edit self) { @screen = :help(@screen) }

pub fn App.resume(edit self) {
  if @screen is :help(covered) { @screen = covered }
}

pub fn App.close_card(edit self) {
  @screen = if @night.is_over() { :takings } else { :cooking }
}

pub fn App.show_menu(edit self) { @screen = :menu }

// What stands in for the hint: why the last request was refused, or which pizzas Tab passed over.
pub fn App.notice(self) -> Text? { (try @last_notice).refusal.message() }

fn App.tell(edit self, take refusal: Refusal) { @last_notice = Notice(refusal, @night.now) }

pub fn App.tick(edit self) {
  claim @night.now == old @night.now + 1 and @night.oven.has_cooked_once_since(old @night.oven)
  claim @screen == if @night.is_over() { :takings } else { old @screen }

  @night.tick()
  if @last_notice is some(last) and last.has_lapsed(@night) { @last_notice = none }
  if @night.is_over() { @screen = :takings }
}

pub fn App.work(edit self, move: Move) {
  @last_notice = none
  @night.work(move) catch refusal { @tell(refusal) }
}

pub fn App.go_to_next_pizza(edit self) {
  // It takes no time, and changes no ticket, pizza, stone or log.
  claim @night.now == old @night.now and @night.visits == old @night.visits
  claim @night.oven.has_moved_only_the_paddle_since(old @night.oven)

  // The paddle stays where it was, unless it's empty and ends up under a pizza.
  claim @night.oven.paddle == old @night.oven.paddle
    or (@night.oven.hold is none and not @night.oven.has_log and @night.oven.touched() is not none)

  @last_notice = none
  round = rail.rest_of_round(@night)
  stop = @night.slide_under_first(round) catch refusal { return @tell(refusal) }
  passed = if stop is some(index) { round[..index] } else { round[..] }
  if not passed.is_empty() { @tell(:walled_in(passed, rail.name_pizzas(@night, passed))) }
}

fn App.serve(edit self, number: TicketNumber) {
  // That the guest has just gone matters more than what's on the paddle, even if it's dough.
  if rail.walkouts(@night).any(walkout => walkout.number == number) {
    fail Refusal.nobody_waiting(number)
  }

  // One key both makes and serves, so pressing it twice would otherwise lose a customer.
  if @night.oven.held() is some(held) and held.is_dough() { fail Refusal.raw_dough }

  index = @night.serve(number)
  visit = @night.visits[index]
  :served(pizza) = visit.status else panic("the guest was just served")
  @screen = :served(visit.guest.order, pizza)
}

// Makes this ticket's pizza if the paddle is empty, and otherwise serves the ticket.
pub fn App.use_ticket(edit self, number: TicketNumber) {
  @last_notice = none
  {
    if @night.oven.hold is none { @night.make(number) } else { @serve(number) }
  } catch refusal {
    @tell(refusal)
  }
}

// The ticket that the held pizza is meant for, or else the oldest one that has no pizza.
fn next_ticket(night: Night) -> TicketNumber {
  if night.oven.has_log { fail Refusal.holding_log }
  slip = if night.oven.held() is some(pizza) {
    rail.slip_for(night, pizza.id) else fail Refusal.spare
  } else {
    rail.slips(night).first_where(open => open.pizza_id is none) else fail Refusal.no_new_ticket
  }

  slip.number
}

pub fn App.use_next_ticket(edit self) {
  number = next_ticket(@night) catch refusal { return @tell(refusal) }
  @use_ticket(number)
}
