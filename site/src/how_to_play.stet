// The rules, as a screen that anyone can read and for the sheet that opens over a game.
import ../../share/habits { Cards, Habit }
import ../../share/house_rules {
  ante, cost_to_stay, guess_penalty, guess_prize, stare_penalty, stare_prize, starting_chips,
}
import ./game/cards { CardPair }
import ./hare { Ears, Hare }
import ./layout { Narrow }

view RulesScreen() at "/how-to-play" in Narrow {
  <title>"How to play"</title>
  <nav><a href="/">"Back"</a></nav>
  <h1>"How to play"</h1>
  <HowToPlay/>
}

pub view HowToPlay() {
  <div class="rules">
    <Rule seat={1} ears={:still} title="Stay in, or fold">
      "Everyone starts with {starting_chips} chips, antes {ante} and gets two cards from 1 to 10. In turn, "
      "you pay {cost_to_stay} more to stay in, or you fold. The highest total that stayed takes the pot, "
      "and then all the cards are shown. The most chips at the end wins."
    </Rule>
    <Rule seat={3} ears={:twitching} title="Watch their ears">
      "Everyone has one of the twelve habits below, and their ear twitches on exactly the hands that "
      "fit it. You see every ear but your own. Your notebook keeps the evidence."
    </Rule>
    <Rule seat={2} ears={:still} title="Stare when you know">
      "Once a hand, you can stare at a rival and bet on what they hold. You take {stare_prize} chips "
      "from them if you're right, and pay them {stare_penalty} if you're wrong. They see the stare, but not the bet. "
      "The house's regulars sometimes feint or hold back, so their stare is a clue and never a certainty. "
      "To show whose stares follow the ears, each rival's page in your notebook counts those that they made "
      "at a twitching ear and at a still one. It leaves out stares at you, since you can't see your own ear."
    </Rule>
    <Rule seat={0} ears={:hidden} title="Name your own habit">
      "What did the hands that drew stares have in common? Seal a guess, and it's judged at the next "
      "deal. If you're right, you take {guess_prize} chips from each rival, and get a new habit from that "
      "deal on. If not, you pay them {guess_penalty} each."
    </Rule>
    <Rule seat={4} ears={:still} title="Come and go">
      "Sit down during a game, and you're dealt in at the next hand with {starting_chips} chips. You only "
      "ever see the hands that you were dealt into. If you leave, that hand is finished as if you sat out, "
      "and your stare and guess stand. Come back before the last deal to carry on with your chips, habit and "
      "notes. A game ends if fewer than two are left, and a host who wants to go hands the table on first."
    </Rule>
    <Rule seat={5} ears={:still} title="Be in the final hand">
      "When a game reaches its full length, the places go to just those who were dealt into its final hand. "
      "Leaving, being removed or sitting down after that deal changes nobody's place. If a game ends sooner, "
      "they go to the players who still have a seat. The others come last, marked \"Left\"."
    </Rule>
    <h2>"An ear can twitch on…"</h2>
    <ul class="habits">
      for habit in Habit.all {
        <li>
          <CardPair cards={example(habit)}/>
          <div><strong>{habit.label}</strong><small>{habit.condition}</small></div>
        </li>
      }
    </ul>
  </div>
}

view Rule(seat: Int, ears: Ears, title: Str, children: view()) {
  <div class="rule">
    <div class="portrait"><Hare seat={seat} ears={ears}/></div>
    <div><h2>{title}</h2><p>children()</p></div>
  </div>
}

table example(habit: Habit) -> Cards {
  :pair       => Cards(6, 6)
  :neighbors  => Cards(4, 5)
  :wide_gap   => Cards(3, 8)
  :odd        => Cards(4, 7)
  :even       => Cards(3, 7)
  :threes     => Cards(5, 7)
  :high_total => Cards(5, 9)
  :low_total  => Cards(2, 6)
  :both_high  => Cards(6, 8)
  :both_low   => Cards(3, 5)
  :big_card   => Cards(3, 10)
  :small_card => Cards(1, 7)
}

expect Habit.all.all(habit => habit.fits(example(habit)))
