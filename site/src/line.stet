// The line of customers, and what each one asks for.
import icons { Icon }
import ./customer { Customer }
import ./fruit { Swatch }
import ./game
import ./order { Order }
import ./portrait { Portrait }
import ./tomato { Ripeness, Tomato }

table dish(ripeness: Ripeness) -> Str {
  :green     => "frying"
  :orange    => "salsa"
  :red       => "a salad"
  :very_ripe => "soup"
}

pub view Line() {
  <ol aria-label="Customers" aria-live="polite">
    for position, order in game.stall.orders key position {
      <Request order={order} position={position}/>
    }
  </ol>
}

view Request(order: Order, position: Int) {
  customer = Customer.in_line(game.puzzle, position)
  is_served = position < game.stall.sold.size
  is_first = position == game.stall.sold.size

  <li class.served={is_served} aria-current={if is_first { "step" }}>
    <Portrait class="portrait" customer={customer} is_happy={is_served}/>
    <div class="bubble">
      <p class="who">{customer.called}<span class="dish">", for {dish(order.ripeness)}"</span></p>
      <p class="order">
        <Swatch ripeness={order.ripeness}/>
        <b>"{order.weight} oz"</b> " " <span class="ripeness">{order.ripeness.label}</span>
      </p>
      if game.stall.sold.get(position) is some(bag) {
        <p class="receipt"><Icon name={icons.check}/>"Sold: {as_sum(bag)}"</p>
      }
      if is_first and game.stall.wanted() is some(wanted) {
        <label class="to-go">
          <progress max={order.weight} value={order.weight - wanted.weight}></progress>
          "{wanted.weight} oz to go"
        </label>
      }
    </div>
  </li>
}

fn as_sum(bag: [Tomato]) -> Text { bag.map(tomato => "{tomato.weight}").join(" + ") }
