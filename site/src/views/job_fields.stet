// Lays out the two jobs' fields, and the choice of who gives way.
import ../desk
import ../problem { max_name_length, neither }
import ../quantity { job_quantities }
import ../rules/schedule { Side }
import ./amount_field { AmountField }

pub view JobFields(side: Side) {
  <div class="job job-{side.name}" role="group" aria-label={desk.current.name(side)}>
    <input
      class="job-name"
      aria-label={if side == :a { "First job's name" } else { "Second job's name" }}
      placeholder={desk.current.name(side)}
      maxlength={max_name_length}
      autocomplete="off"
      spellcheck="false"
      value={desk.current.typed_name(side)}
      on.input={desk.rename(side, value)}
    />
    for quantity in job_quantities {
      <AmountField
        quantity={quantity}
        whose={desk.current.name(side)}
        amount={quantity.amount_in(desk.current, side)}
        on.set={desk.set_amount(side, quantity, value)}
      />
    }
  </div>
}

pub view ChoiceFields() {
  giver = desk.choice.giver

  <div
    class="jobs choice"
    class.job-a={giver == Side.a}
    class.job-b={giver == Side.b}
    role="group"
    aria-label="Giving way"
  >
    <label>
      "who gives way"
      <select
        aria-label="Who gives way"
        value={desk.choice.giver_name()}
        on.change={desk.set_giver(Side.from_name(value))}
      >
        <option value={neither}>"neither"</option>
        for side in Side.all {
          <option value={side.name}>{desk.current.name(side)}</option>
        }
      </select>
    </label>
    <AmountField
      quantity={:wait}
      whose={if giver is some(side) { desk.current.name(side) } else { "A job that gives way" }}
      amount={desk.choice.wait}
      is_disabled={giver is none}
      on.set={if giver is some(side) { desk.set_amount(side, :wait, value) }}
    />
  </div>
}
