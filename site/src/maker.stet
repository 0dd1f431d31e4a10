// The dialog in which to make a stall.
import icons { Icon }
import widgets/dialog
import ./check_board { CheckBoard }
import ./design { least_rows, most_orders, most_ounces, most_rows }
import ./fruit { Swatch }
import ./game
import ./made { Title, longest_title }
import ./order { Order }
import ./puzzle { OrderTooHeavy }
import ./stacker { Stacker, TomatoControls }
import ./tomato { Ripeness }
import ./workshop

pub view Maker(on.close) {
  task keep_the_draft { workshop.take_up_draft() }

  <dialog.Dialog class="maker" aria-label="The stall maker" on.close={on.close()}>
    <div class="row">
      <h2>"Make a stall"</h2>
      <button class="end" on.click={on.close()}>"Close"</button>
    </div>
    <div class="bench">
      <div class="naming"><TitleField/><CopyButton/></div>
      <div class="rack"><RowButtons/><Stacker/></div>
      <TomatoControls/>
      <OrderFields/>
      <CheckBoard
        key={workshop.design.id()}
        title={workshop.draft.title}
        design={workshop.design}
        on.play={on.close()}
      />
    </div>
  </dialog.Dialog>
}

view TitleField() {
  is_too_long = Title.of(workshop.draft.title) is none

  // A maxlength would count an emoji twice.
  <label>
    "Title"
    <input
      aria-label="Title"
      placeholder="My stall"
      autocomplete="off"
      aria-invalid={is_too_long}
      value={workshop.draft.title}
      on.input={workshop.apply(:title(value))}
    />
    if is_too_long {
      <small class="danger" role="alert">
        "A title can have up to {longest_title} characters."
      </small>
    }
  </label>
}

view CopyButton() {
  var is_refused = false

  action copy_current_stall() {
    skip if running

    design = game.puzzle.as_design() catch OrderTooHeavy(_) {
      @is_refused = true
      return
    }

    @is_refused = false
    await workshop.start_from(game.puzzle.title, design)
  }

  <button on.click={copy_current_stall()}>
    <Icon name={icons.stamp}/>"Copy the current stall"
  </button>
  if @is_refused {
    <small class="danger refusal" role="alert">
      "This stall can't be copied, since an order is over {most_ounces} oz."
    </small>
  }
}

view RowButtons() {
  <div class="choices rows" role="group" aria-label="Rows">
    <b>"Rows"</b>
    for count in least_rows..=most_rows {
      <button
        aria-label="{count} rows"
        aria-pressed={count == workshop.draft.row_count}
        on.click={workshop.apply(:rows(count))}
      >
        "{count}"
      </button>
    }
  </div>
}

view OrderFields() {
  <fieldset id="orders" tabindex="-1">
    <legend>"Orders, in turn"</legend>
    for index, order in workshop.draft.orders key index {
      <OrderField index={index} order={order}/>
    }
    if workshop.draft.orders.size < most_orders {
      <button class="add" on.click={workshop.apply(:add_order)}>
        <Icon name={icons.plus}/>"Add an order"
      </button>
    }
  </fieldset>
}

view OrderField(index: Int, order: Order) {
  <div class="request">
    <Swatch ripeness={order.ripeness}/>
    <select
      aria-label="Weight of order {index + 1}"
      value={order.weight}
      on.change={workshop.apply(:order(index, Order { ..order, weight: value }))}
    >
      for ounces in 1..=most_ounces { <option value="{ounces}">"{ounces} oz"</option> }
    </select>
    <select
      aria-label="Ripeness of order {index + 1}"
      value={order.ripeness}
      on.change={workshop.apply(:order(index, Order { ..order, ripeness: value }))}
    >
      for ripeness in Ripeness.all { <option value={ripeness.name}>{ripeness.label}</option> }
    </select>
    // After a removal this is a new button, and so the page drops the rest of a double click.
    <button
      key={workshop.draft.orders.size}
      class="ghost icon"
      aria-label="Remove order {index + 1}"
      disabled={workshop.draft.orders.size == 1}
      on.click={
        workshop.apply(:remove_order(index))
        Window.focus("orders")
      }
    >
      <Icon name={icons.x}/>
    </button>
  </div>
}
