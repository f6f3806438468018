import ../desk
import ../pointer
import ../problem { max_name_length, neither }
import ../quantity { Quantity, job_quantities }
import ../rules/schedule { Side }
import ./slider { Slider }

pub view JobFields(side: Side) {
  <div class="job job-{side.name}" role="group" aria-label={desk.current.name(side)}>
    <input
      class="job-name"
      aria-label={if side == :a { "First job's name" } else { "Second job's name" }}
      placeholder={desk.current.name(side)}
      maxlength={max_name_length}
      autocomplete="off"
      spellcheck="false"
      value={desk.current.typed_name(side)}
      on.input={desk.rename(side, value)}
    />
    for quantity in job_quantities {
      <AmountField
        quantity={quantity}
        whose={desk.current.name(side)}
        amount={quantity.amount_in(desk.current, side)}
        on.set={desk.set_amount(side, quantity, value)}
      />
    }
  </div>
}

pub view ChoiceFields() {
  giver = desk.choice.giver

  <div
    class="jobs choice"
    class.job-a={giver == Side.a}
    class.job-b={giver == Side.b}
    role="group"
    aria-label="Giving way"
  >
    <label>
      "who gives way"
      <select
        aria-label="Who gives way"
        value={desk.choice.giver_name()}
        on.change={desk.set_giver(Side.from_name(value))}
      >
        <option value={neither}>"neither"</option>
        for side in Side.all {
          <option value={side.name}>{desk.current.name(side)}</option>
        }
      </select>
    </label>
    <AmountField
      quantity={:wait}
      whose={if giver is some(side) { desk.current.name(side) } else { "A job that gives way" }}
      amount={desk.choice.wait}
      is_disabled={giver is none}
      on.set={if giver is some(side) { desk.set_amount(side, :wait, value) }}
    />
  </div>
}

// Text that's typed over the amount `before`. It `has_stayed` if she left it when it couldn't be
// read.
data Draft { text: Text, before: Int, has_stayed: Bool }

fn Draft.amount(self, quantity: Quantity) -> Int { quantity.read(@text) else @before }

// The working follows each key. While the text can't be read, it uses the amount from before.
view AmountField(
  quantity: Quantity,
  whose: Str,
  amount: Int,
  is_disabled: Bool = false,
  on.set: Int,
) {
  var typed: Draft? = none

  // The hint that the page has made room for.
  var room: Text? = none

  live label = "{whose} {quantity.label}"

  // A draft lapses if something else changes the amount, so the field never contradicts the page.
  live draft = if @typed is some(typed) and typed.amount(quantity) == amount and not is_disabled {
    @typed
  } else {
    none
  }

  live is_unreadable = @draft is some(draft) and quantity.read(draft.text) is none
  live hint = if @is_unreadable {
    "{quantity.hint} The working still uses {quantity.write(amount)}."
  } else {
    none
  }

  live has_stayed = @is_unreadable and @draft?.has_stayed == true

  // A draft that has lapsed doesn't come back with its amount.
  task forget {
    restart on amount, is_disabled

    @typed = @draft
  }

  task make_room {
    run while not pointer.is_pressed
    restart on @has_stayed

    @room = if @has_stayed { @hint } else { none }
  }

  fn type_in(text: Str) {
    next = Draft { text, before: @draft?.before else amount, has_stayed: @has_stayed }
    on.set(next.amount(quantity))
    @typed = next
  }

  fn leave() {
    @typed = if @is_unreadable {
      @draft.map(draft => Draft { ..draft, has_stayed: true })
    } else {
      none
    }
  }

  fn give_up() {
    before = @draft?.before else return
    @typed = none
    on.set(before)
  }

  <div class="amount">
    <label>
      {quantity.label}
      <input
        aria-label={@label}
        disabled={is_disabled}
        aria-invalid={@is_unreadable}
        autocomplete="off"
        autocapitalize="off"
        spellcheck="false"
        value={@draft?.text else quantity.write(amount)}
        on.input={type_in(value)}
        on.blur={leave()}
        on.keydown.enter={if not @is_unreadable { @typed = none }}
        on.keydown.escape={give_up()}
      />
    </label>
    <Slider
      quantity={quantity}
      label={@label}
      amount={amount}
      is_disabled={is_disabled}
      on.set={on.set(value)}
    />
    if (@hint else @room) is some(text) {
      <p
        class="hint"
        class.has-room={@room is not none}
        class.is-gone={@hint is none}
        role="status"
      >
        {text}
      </p>
    }
  </div>
}
