// A field for one figure, with its slider. The working follows each key that's typed in it.
import ../quantity { Quantity }
import ./hint { Hint }
import ./slider { Slider }

// Text that can't be read is half typed until its field is left, and has a hint either way.
type DraftState = readable(amount: Int) | half_typed | left_unreadable

// Text that's typed over the amount that the field had `before`.
data Draft { text: Text, before: Int, state: DraftState }

// The amount that the working uses while this is in the field.
fn Draft.amount(self) -> Int {
  if @state is :readable(amount) { amount } else { @before }
}

pub view AmountField(
  quantity: Quantity,
  whose: Str,
  amount: Int,
  is_disabled: Bool = false,
  on.set: Int,
) {
  var last_draft: Draft? = none

  // A draft lapses if something else changes the amount, so the field never contradicts the page.
  live draft = if @last_draft?.amount() == amount and not is_disabled { @last_draft } else { none }

  // One that has lapsed doesn't come back with its amount.
  task forget_lapsed_draft {
    restart on amount, is_disabled

    @last_draft = @draft
  }

  live is_unreadable = @draft?.state is some(:half_typed | :left_unreadable)
  live hint = if @is_unreadable {
    "{quantity.hint} The working still uses {quantity.write(amount)}."
  } else {
    none
  }

  live label = "{whose} {quantity.label}"

  fn type_in(text: Str) {
    state: DraftState = match (quantity.read(text), @draft?.state) {
      (some(read), _) => :readable(read)
      (none, some(:left_unreadable)) => :left_unreadable
      (none, _) => :half_typed
    }

    next = Draft { text, before: @draft?.before else amount, state }
    on.set(next.amount())
    @last_draft = next
  }

  fn leave() {
    @last_draft = if @is_unreadable {
      @draft.map(draft => Draft { ..draft, state: :left_unreadable })
    } else {
      none
    }
  }

  fn give_up() {
    before = @draft?.before else return
    @last_draft = none
    on.set(before)
  }

  <div class="amount">
    <label>
      {quantity.label}
      <input
        aria-label={@label}
        disabled={is_disabled}
        aria-invalid={@is_unreadable}
        autocomplete="off"
        autocapitalize="off"
        spellcheck="false"
        value={@draft?.text else quantity.write(amount)}
        on.input={type_in(value)}
        on.blur={leave()}
        on.keydown.enter={if not @is_unreadable { @last_draft = none }}
        on.keydown.escape={give_up()}
      />
    </label>
    <Slider
      quantity={quantity}
      label={@label}
      amount={amount}
      is_disabled={is_disabled}
      on.set={on.set(value)}
    />
    <Hint text={@hint} wants_room={@draft?.state is some(:left_unreadable)}/>
  </div>
}
