// The price of energy, from which every figure in riyals is worked out.
import ../rules/prices { highest_price }
import ../state

pub view PriceField() {
  var entry = "{state.price}"
  var is_refused = false

  // A link or Back can change the price too.
  task follow_address {
    restart on state.price, state.seed

    @entry = "{state.price}"
    @is_refused = false
  }

  // This waits for Enter or for the focus to leave, or the 200 in 2001 would be the last good
  // price.
  fn submit() {
    price = prices.read_price(@entry)
    @is_refused = price is none
    if price is some(good) { state.set_price(good) }
  }

  <div class="price">
    <label>
      "SAR per MWh"
      <input
        inputmode="numeric"
        autocomplete="off"
        aria-invalid={@is_refused}
        aria-describedby="price-refusal"
        value={edit @entry}
        on.change={submit()}
      />
    </label>
    <p id="price-refusal" role="alert">
      if @is_refused {
        "Enter a whole number from 1 to {highest_price.with_commas()}. It's still {state.price.with_commas()}."
      }
    </p>
  </div>
}
