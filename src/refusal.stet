// Why a request wasn't carried out. A refused request changes nothing.

pub type Refusal =
  | queue_full                 // The panels don't all fit in the queue.
  | chain_stopped              // A stopped chain would never finish.
  | no_such_panel              // No panel has that number yet.
  | forgotten(oldest: Int)     // That report is no longer kept.
  | name_taken                 // An order in the book has that name.
  | book_full                  // The book has no room for another order.
  | no_such_order              // No order in the book has that name.
  | order_closed               // That order is already done or canceled.
  | count_too_low(least: Int)  // That order already has more good and unruined panels.

pub fn Refusal.reply(self) -> Text {
  match self {
    :queue_full => "ERR queue_full\n"
    :chain_stopped => "ERR chain_stopped\n"
    :no_such_panel => "ERR no_such_panel\n"
    :forgotten(oldest) => "ERR forgotten oldest={oldest}\n"
    :name_taken => "ERR name_taken\n"
    :book_full => "ERR book_full\n"
    :no_such_order => "ERR no_such_order\n"
    :order_closed => "ERR order_closed\n"
    :count_too_low(least) => "ERR count_too_low least={least}\n"
  }
}
