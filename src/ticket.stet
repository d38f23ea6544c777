// A guest's place on the rail.

pub const max_tickets = 6
pub type TicketNumber = Int where 1 <= it <= max_tickets

// `pizza_id` is the pizza that's meant for this ticket. That's only advice to the player, who may
// serve a pizza to any ticket for its recipe.
pub data Ticket { number: TicketNumber, deadline: Int, pizza_id: Size? = none }
