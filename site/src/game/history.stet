// Every finished hand that the player was dealt into, newest first, with how each player reacted in
// it.
import fields
import extra/data_table
import ../../../share/sight { SeenHand, SeenHolding, Sight }
import ./cards { CardPair }
import ./stares
import ./words

data Row { number: Int }

Row is fields.Fields

pub view History(sight: Sight) {
  live hands = sight.finished_hands()
  live seats = sight.all_seats().filter(seat => {
    sight.hand.holdings.has(seat) or sight.past.any(hand => hand.holdings.has(seat))
  })

  live columns = [data_table.column("number", "Hand", sortable: false, cell_class: "card-top")]
    + @seats.map(seat => {
      data_table.column("{seat}", words.name(sight, seat), cell_class: "wrap", has_data: false)
    })

  live table = data_table.table(
    @hands.reversed().map(hand => Row { number: hand.number }),
    row => "{row.number}",
    @columns,
    data_table.Query { page_size: 50 },  // The longest game fits on one page.
  )

  <data_table.Table
    table={@table}
    label="Hand by hand"
    empty="No hand has been finished yet."
    class="history"
  >
    view cell(row, field) {
      if field.to_int() is some(seat) {
        hand = @hands.first_where(it => it.number == row.number) else return
        if hand.holdings.get(seat) is some(holding) {
          <Entry sight={sight} hand={hand} holding={holding}/>
        } else {
          <small>"Not dealt in"</small>
        }
      } else {
        "{row.number}"
      }
    }
  </data_table.Table>
}

view Entry(sight: Sight, hand: SeenHand, holding: SeenHolding) {
  <div class="entry">
    <CardPair cards={holding.cards}/>
    <div>
      <span class="result" class.success={holding.winnings > 0}>
        "{result(holding)} {words.signed(holding.gain)}"
      </span>
      if holding.twitches == true { <small class="twitched">"Twitched"</small> }
      if holding.stare is some(stare) {
        <small class="stared">{stares.describe_with_ear(sight, hand, stare)}</small>
      }
      match holding.guess {
        some(:right(habit)) => <small class="named">"Named it: {habit.label}"</small>
        some(:wrong(_)) => <small>"Guessed wrong"</small>
        some(:sealed(_)) | none => {}
      }
    </div>
  </div>
}

fn result(holding: SeenHolding) -> Str {
  if holding.winnings > 0 { return "Won" }
  if holding.choice == some(:stay) { "Beaten" } else { "Folded" }
}
