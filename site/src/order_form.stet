// The form on which a visitor writes their own bill.
import icons { Icon }
import widgets/dialog
import ./autoplay
import ./double_press
import ./lettering/wood_type { WoodType }
import ./performance
import ./rules/money { in_figures, penny_short }
import ./rules/order { Order, OrderFault, Row, RowFault, fault_with_tick, most_lines, total_so_far }
import ./rules/purchase { longest_name }
import ./scrolling { Place, box }

type Field = name | shillings | pence

// By its id, a line keeps its own controls as it moves up the form, which double_press.stet needs.
data FormLine { key id: Int, row: Row = Row {} }

// While the form is open, this is where the poster was. It can still be scrolled behind the form,
// since taking its scroll bar away would change its width, and so its place.
var opened_at: Place? = none

fn cancel() {
  place = @opened_at.take() else return
  if place.is_at_top { Window.scroll("html", 0, 0) } else { scrolling.return_to(place) }
}

pub view OrderButton() {
  <button
    class="ticket"
    on.click={
      autoplay.stop()
      @opened_at = scrolling.place()
    }
  >
    if performance.order is none { "Write your own bill" } else { "Change my bill" }
  </button>
}

// A stray click outside an AlertDialog doesn't close it, which would lose what was typed.
pub view OrderDialog() {
  if @opened_at is not none {
    <dialog.AlertDialog
      class="order-form"
      aria-label="Your order"
      on.close={cancel()}
      on.mousedown={double_press.smother(event)}
    >
      <OrderForm/>
    </dialog.AlertDialog>
  }
}

fn first_lines() -> List<FormLine> {
  rows = performance.order?.rows() else List.filled(3, Row {})
  List.filled_by(rows.size, id => FormLine { id, row: rows[id] })
}

view OrderForm() {
  var lines = first_lines()
  var is_meatless = performance.order?.is_meatless else false
  live rows = @lines.map(line => line.row)

  // Nobody is told off for a line that they're still writing.
  var has_tried = false
  live fault = if @has_tried { fault_with_tick(@rows, @is_meatless) } else { none }

  fn start() {
    if Order.read(@rows)?.with_tick(@is_meatless) is some(order) {
      @opened_at = none
      return performance.take_order(order)
    }

    @has_tried = true
    go_to_first_fault(@rows, @fault)
  }

  <form on.submit={start()}>
    <Sheet>
      <h2><WoodType text="Your order"/></h2>
      <p class="terms">
        "Up to ten lines, and 19s 11d in all. Mrs Pym will make up the difference."
      </p>
      <OrderLines lines={edit @lines} shows_faults={@has_tried}/>
      <label class="no-meat">
        <input
          id="no-meat"
          type="checkbox"
          aria-invalid={@fault is some(:needs_meat(_))}
          checked={edit @is_meatless}
        />
        "No meat or fish"
      </label>
    </Sheet>
    <p class="tally" role="status">{tally(@rows)}</p>
    if @fault is some(fault) { <p class="fault" role="alert">{explain_order(fault)}</p> }
    <div class="buttons">
      <button class="ticket">"Start the show"</button>
      <button type="button" class="ticket" on.click={cancel()}>"Cancel"</button>
    </div>
  </form>
}

// Takes the focus to the first box that needs mending. If the total is over, no one box does.
fn go_to_first_fault(rows: [Row], fault: OrderFault?) {
  for at, row in rows {
    if row.faults().first() is some(first) { return go_to_box(field_with(first), at) }
  }

  match fault {
    some(:no_lines) => Window.focus(id_of(:name, 0))
    some(:needs_meat(_)) => {
      Window.focus("no-meat")
      Window.scroll_into_view("no-meat")
    }
    else => {}
  }
}

// Its whole line comes into view, with any explanation.
fn go_to_box(field: Field, at: Int) {
  Window.focus(id_of(field, at))
  Window.scroll_into_view("line-{at}")
}

// This is the part of the form that scrolls. Its contents have a box of their own, to measure by.
view Sheet(children: view()) {
  <div id="sheet">
    <div id="sheet-contents">children()</div>
  </div>
}

fn sheet_scrolling() -> Int {
  (box("#sheet").y - box("#sheet-contents").y).round().to_int_clamped()
}

view OrderLines(edit lines: List<FormLine>, shows_faults: Bool) {
  var next_id = @lines.size

  fn add_line() {
    @lines.push(FormLine { id: @next_id })
    @next_id += 1
    go_to_box(:name, @lines.size - 1)
  }

  fn remove_line(at: Int) {
    _ = @lines.remove(at)
    scrolled = sheet_scrolling()

    // The only line's cross is disabled, and one of its boxes would bring up a phone's keyboard.
    Window.focus(if @lines.size == 1 { "line-0" } else { "remove-{min(at, @lines.size - 1)}" })

    // What has taken the line's place is in view, but the focus would scroll to show all of it.
    if at < @lines.size { Window.scroll("sheet", 0, scrolled) }
  }

  <ol>
    for at, _ in @lines {
      <OrderLine
        row={edit @lines[at].row}
        at={at}
        shows_faults={shows_faults}
        can_remove={@lines.size > 1}
        on.remove={remove_line(at)}
      />
    }
  </ol>
  if @lines.size < most_lines {
    <button id="add-line" type="button" class="ghost" on.click={add_line()}>
      <Icon name={icons.plus}/>"Add a line"
    </button>
  }
}

view OrderLine(edit row: Row, at: Int, shows_faults: Bool, can_remove: Bool, on.remove) {
  live faults = if shows_faults { @row.faults() } else { [] }

  <li id="line-{at}" tabindex="-1">
    <span class="line-number" aria-hidden="true">"{at + 1}"</span>
    <Blank text={edit @row.name} field={:name} at={at} faults={@faults}/>
    <label>
      <Blank text={edit @row.shillings} field={:shillings} at={at} faults={@faults}/>"s"
    </label>
    <label>
      <Blank text={edit @row.pence} field={:pence} at={at} faults={@faults}/>"d"
    </label>
    <button
      id="remove-{at}"
      type="button"
      class="ghost remove"
      aria-label="Remove line {at + 1}"
      disabled={not can_remove}
      on.click={if double_press.admit(event) { on.remove() }}
    >
      <Icon name={icons.x}/>
    </button>
    <div id="faults-{at}" class="faults">
      for fault in @faults { <p class="fault">"Line {at + 1}: {explain_row(fault)}"</p> }
    </div>
  </li>
}

// Every box takes any text, so that a mistake is explained and never quietly dropped.
view Blank(edit text: Text, field: Field, at: Int, faults: [RowFault]) {
  is_wrong = faults.any(fault => field_with(fault) == field)

  <input
    id={id_of(field, at)}
    aria-label="Line {at + 1} {field.name}"
    aria-invalid={is_wrong}
    aria-describedby={if is_wrong { "faults-{at}" }}
    placeholder={if field == :name { "Goods" }}
    inputmode={if field == :name { "text" } else { "numeric" }}
    autocomplete="off"
    autofocus={field == :name and at == 0}
    value={edit @text}
  />
}

fn id_of(field: Field, at: Int) -> HtmlName { "box-{field.name}-{at}" }

table field_with(fault: RowFault) -> Field {
  :no_name or :odd_character or :long_name => :name
  :bad_shillings or :no_price              => :shillings
  :bad_pence                               => :pence
}

table explain_row(fault: RowFault) -> Text {
  :no_name       => "the goods need a name."
  :odd_character => "a name may have only the letters a to z, digits, spaces, hyphens, ampersands and apostrophes."
  :long_name     => "a name may have {longest_name} characters at most."
  :bad_shillings => "shillings must be a whole number from 0 to 19."
  :bad_pence     => "pence must be a whole number from 0 to 11."
  :no_price      => "the price must be at least 1d."
}

fn explain_order(fault: OrderFault) -> Text {
  match fault {
    :no_lines => "The order is blank. Write at least one line."
    :too_many_lines => "An order may have {most_lines} lines at most."
    :over(pence) => "The total may be 19s 11d at most. Take off {in_figures(pence)}."
    :needs_meat(pence) => "Mrs Pym can't make this up without meat or fish. "
      + "Add {in_figures(pence)} to the prices, or untick the box."
  }
}

fn tally(rows: [Row]) -> Text {
  total = total_so_far(rows)
  balance = if total > penny_short {
    "which is {in_figures(total - penny_short)} over"
  } else if total == penny_short {
    "with nothing left"
  } else {
    "with {in_figures(penny_short - total)} left"
  }

  unread = rows.count(row => row.price() is none)
  caveat = if unread > 0 {
    " That leaves out {unread.with_noun("price", "prices")} that can't be read."
  } else {
    ""
  }

  "Total {in_figures(total)}, {balance}.{caveat}"
}
